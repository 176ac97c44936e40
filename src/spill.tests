import system { FakeDisk }

with Fs, Disk, FileInfo, FileControl = FakeDisk.new()

test "each bucket gives back its own records, on either side of a page's end" {
  count = each(0, 1, 511, 512, 513, 1500)
  var spill = Spill(io.open_to_write("scratch"), 3, 4)
  for i in 0..count {
    spill.add(0, u32(i).le_bytes())
    spill.add(2, u32(i + 9000).le_bytes())
  }

  for (bucket, first) in [(0, 0), (2, 9000)] {
    var found = List<Int>()
    spill.each_record(bucket, record => found.push(record.load_le32(0)))
    expect found == List.filled_by(count, i => first + i)
    expect spill.is_empty(bucket) == (count == 0)
  }

  expect spill.is_empty(1)
}
