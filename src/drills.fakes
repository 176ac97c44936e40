// A test that says `with drills` gets an empty fake disk. That's for the files which also run main,
// and so can't give one to all their tests.

import system { FakeDisk }

with Fs, Disk, FileInfo, FileControl = FakeDisk.new()
