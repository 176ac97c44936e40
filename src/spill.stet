// A table of all the chunks wouldn't fit in a little memory. So records about chunks are spilled to
// a scratch file, and read back one window of consecutive chunks at a time. Each window has a
// bucket, of which only a page is in memory.

import io

const records_per_page = 512

// A window has `1 << window_bits` chunks. This balances its table against the buckets' pages, so
// that both grow with the square root of the pool's size.
pub fn window_bits(chunk_count: u32) -> Int { chunk_count.bit_width() / 2 + 4 }

// The largest pool has the largest windows.
pub const max_window_size = 1 << window_bits(u32.max_value())

type Bucket { pages: List<Int> = [], pending: List<u8> = [] }  // `pages` are offsets in the file.

pub type Spill {
  file: io.File,
  record_size: Size,
  chunk_count: u32,
  window_bits: Int,
  buckets: List<Bucket>,
  file_size: Int = 0,
}

pub fn Spill.new(take file: io.File, chunk_count: u32, record_size: Size) -> Spill {
  require record_size > 0

  bits = window_bits(chunk_count)
  buckets = List.filled(Int(chunk_count).ceil_div(1 << bits), Bucket {})
  Spill { file, record_size, chunk_count, window_bits: bits, buckets }
}

pub fn Spill.window_size(self) -> Size { 1 << @window_bits }

// The first chunk of the window that this one is in.
pub fn Spill.window_start(self, chunk: u32) -> u32 { (chunk >> @window_bits) << @window_bits }

pub fn Spill.add(edit self, chunk: u32, record: [u8]) {
  require record.size == @record_size

  edit bucket = @buckets[chunk >> @window_bits]
  bucket.pending.extend(record)
  if bucket.pending.size == records_per_page * @record_size {
    @file.write_at(@file_size, bucket.pending)
    bucket.pages.push(@file_size)
    @file_size += bucket.pending.size
    bucket.pending.clear()
  }
}

// Passes on the first chunk and the number of chunks of each window that has any records, in order.
// The pool's last window may be short.
pub fn Spill.each_window<E>(self, visit: fn(u32, Size) fails E) {
  for index, bucket in @buckets {
    if bucket.pages.is_empty() and bucket.pending.is_empty() { continue }
    first = index << @window_bits
    visit(u32(first), min(@window_size(), @chunk_count - first))
  }
}

// Passes on the records of the window that starts at `first`, in the order that they were added.
pub fn Spill.each_record<E>(self, first: u32, visit: fn([u8]) fails E | io.Error) {
  bucket = @buckets[first >> @window_bits]
  var page = List.filled(records_per_page * @record_size, u8(0))
  for offset in bucket.pages {
    if @file.read_at(offset, edit page) < page.size { fail @file.error(:changed) }
    for record in page.chunks(@record_size) { visit(record) }
  }

  for record in bucket.pending.chunks(@record_size) { visit(record) }
}
