// A file that a command works from, and that has to stay as it is until the command is done.

import io

// It's open only for reading.
pub type Original { pub readonly file: io.File, as_opened: io.Stat }

pub fn open(path: Path) -> Original {
  file = io.open(path)
  as_opened = file.stat()

  // A device such as /dev/zero never ends, and can't be read twice.
  if as_opened.kind is :char_device { fail file.error(:not_file) }
  Original { file, as_opened }
}

// Writing to a pipe may change its time, but can't change what has been read from it.
pub fn Original.fail_if_changed(self) {
  if @as_opened.kind is not :pipe and @file.stat() != @as_opened { fail @file.error(:changed) }
}
