// Reading a file's map of reserved pages.

part of regionmap

// Returns a file's reserved ranges in ascending order, with neighbors merged.
pub fn Pool.ranges(self, file: FileId) -> List<PageRange> {
  claim every range in result { range.start < range.end }
  claim every j in 0..result.size {
    every i in 0..j { result[i].end < result[j].start }
  }

  claim every page: Int {
    @has(file, page) == any range in result { range.has(page) }
  }

  claim result.sum(range => range.size()) == @page_count(file)
  claim never panics
  claim terminates

  map = @maps.get(file) else return []
  map.ranges()
}

// Whether the page is in the file's map.
pub fn Pool.is_reserved(self, file: FileId, page: Int) -> Bool {
  claim result == @has(file, page)
  claim never panics
  claim terminates

  @maps.get(file) is some(map) and map.range_from(page) is some(range) and range.has(page)
}

// The claims are written in terms of these definitions, which are never compiled.

// Whether the page is in the file's map.
pub spec fn Pool.has(self, file: FileId, page: Int) -> Bool {
  @maps.get(file) is some(map) and map.has(page)
}

// How many pages are in the file's map.
pub spec fn Pool.page_count(self, file: FileId) -> Int {
  if @maps.get(file) is some(map) { map.size } else { 0 }
}
