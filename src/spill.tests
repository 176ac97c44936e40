import system { FakeDisk }

with Fs, Disk, FileInfo, FileControl = FakeDisk.new()

test "each window gives back its own records, on either side of a page's end" {
  count = each(0, 1, 511, 512, 513, 1500)

  // Its windows start at the chunks 0, 512 and 1024.
  var spill = Spill(io.open_to_write("scratch"), chunk_count: 1100, record_size: 4)
  for i in 0..count {
    spill.add(511, u32(i).le_bytes())
    spill.add(1024, u32(i + 9000).le_bytes())
  }

  for (first, lowest) in [(u32(0), 0), (1024, 9000)] {
    var found = List<Int>()
    spill.each_record(first, record => found.push(record.load_le32(0)))
    expect found == List.filled_by(count, i => lowest + i)
  }

  var in_use = List<(u32, Int)>()
  spill.each_window((first, size) => in_use.push((first, size)))
  expect if count == 0 { in_use.is_empty() } else { in_use == [(0, 512), (1024, 76)] }
}
