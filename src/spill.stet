// Sorts records into buckets in a scratch file, so that only a page of each is in memory.

import io

const records_per_page = 512

type Bucket { pages: List<Int> = [], pending: List<u8> = [] }  // `pages` are offsets in the file.

pub type Spill { file: io.File, record_size: Size, buckets: List<Bucket>, file_size: Int = 0 }

pub fn Spill.new(take file: io.File, buckets: Size, record_size: Size) -> Spill {
  require record_size > 0

  Spill { file, record_size, buckets: List.filled(buckets, Bucket {}) }
}

pub fn Spill.add(edit self, index: Size, record: [u8]) {
  require record.size == @record_size

  edit bucket = @buckets[index]
  bucket.pending.extend(record)
  if bucket.pending.size == records_per_page * @record_size {
    @file.write_at(@file_size, bucket.pending)
    bucket.pages.push(@file_size)
    @file_size += bucket.pending.size
    bucket.pending.clear()
  }
}

pub fn Spill.is_empty(self, index: Size) -> Bool {
  @buckets[index].pages.is_empty() and @buckets[index].pending.is_empty()
}

// Passes on a bucket's records, in the order that they were added.
pub fn Spill.each_record<E>(self, index: Size, visit: fn([u8]) fails E | io.Error) {
  var page = List.filled(records_per_page * @record_size, u8(0))
  for offset in @buckets[index].pages {
    if @file.read_at(offset, edit page) < page.size { fail @file.error(:changed) }
    for record in page.chunks(@record_size) { visit(record) }
  }

  for record in @buckets[index].pending.chunks(@record_size) { visit(record) }
}
