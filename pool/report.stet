// A report of a pool's whole state, and its text.

part of regionmap

// The state of a pool at one moment.
pub data Report {
  size: Pages,
  charged: Pages,
  pending: Pages,
  free: Pages,
  kept: Pages = 0,
  surplus_returned: Pages,

  // Each group, in order of id.
  groups: List<GroupReport> = [],

  // Each file that has a reserved page, in order of id.
  files: List<FileReport>,
}

pub data FileReport { file: FileId, ranges: List<PageRange> }

Report is Shown {
  fn text(self) -> Text {
    var text = "pool of {@size}: {@charged} charged, {@pending} pending, {@free} free"
    if not @groups.is_empty() { text.add(" ({@kept} kept)") }
    text.add(", {@surplus_returned} surplus returned")
    for entry in @groups { text.add("\n{entry}") }
    for entry in @files {
      text.add("\nfile {u64(entry.file)}:")
      for range in entry.ranges { text.add(" {range}") }
    }

    text
  }
}

// Returns the pool's counts, its groups, and every file's ranges.
pub fn Pool.report(self) -> Report {
  claim result.size == @size and result.charged == @charged and result.pending == @pending
  claim result.free == @free() and result.surplus_returned == @surplus_returned
  claim result.kept == @kept() and result.groups == @groups.report()
  claim every entry in result.files { entry.ranges == @ranges(entry.file) }
  claim every entry in result.files { entry.ranges.size > 0 }
  claim every j in 0..result.files.size {
    every i in 0..j { result.files[i].file < result.files[j].file }
  }

  claim every file, _ in @maps {
    any entry in result.files { entry.file == file }
  }

  claim result.charged == result.files.sum(entry => entry.ranges.sum(range => range.size()))
  claim never panics
  claim terminates

  in_order = @maps.keys().sorted()
  files = in_order.map(file => FileReport { file, ranges: @ranges(file) })

  // The total is the same by map, by id, by sorted id and by reported range.
  spec ids = @maps.keys()
  prove every at, file in ids { @page_count(file) == @maps.values()[at].size }
  prove ids.sum(file => @page_count(file)) == @charged

  prove files.sum(entry => entry.ranges.sum(range => range.size()))
    == in_order.sum(file => @page_count(file))

  Report {
    size: @size,
    charged: @charged,
    pending: @pending,
    free: @free(),
    kept: @kept(),
    surplus_returned: @surplus_returned,
    groups: @groups.report(),
    files,
  }
}
