// What a store holds, as CSV tables.
import csv
import ./catalog { Catalog }
import ./manifest { Manifest }
import ./marks { Mark }
import ./metres { show }
import ./store { Kind }

pub fn row(cells: [Text]) -> Text {
  var line = ""
  csv.add_exact_row(edit line, cells, ',', line_ending: :lf)
  line
}

pub fn cores(catalog: Catalog) -> Text {
  var table = row(["core", "hole", "top", "length", "samples", "file"])
  for core in catalog.cores {
    file = Kind.measurements.file_name(core.file)
    table += row([
      core.name,
      core.hole,
      show(core.top),
      show(core.length),
      "{core.sample_count}",
      file,
    ])
  }

  table
}

pub fn ties(catalog: Catalog) -> Text {
  var table = row(["tie", "point", "same_layer_as", "status"])
  for tie in catalog.ties {
    status = if catalog.retracted.has(tie.number) { "retracted" } else { "active" }
    table += row(["{tie.number}", "{catalog.named(tie.a)}", "{catalog.named(tie.b)}", status])
  }

  table
}

// Lists every mark, or just those that were active in a version.
pub fn marks(catalog: Catalog, version: Int?) -> Text {
  number = version else return mark_table(catalog, catalog.marks, Set.of(catalog.withdrawn))
  mark_table(catalog, catalog.marks_in(catalog.version(number)), Set())
}

fn mark_table(catalog: Catalog, listed: [Mark], withdrawn: Set<Int>) -> Text {
  var table = row(["mark", "kind", "core", "from_offset", "to_offset", "reason", "status"])
  for mark in listed {
    table += row([
      "{mark.number}",
      mark.kind.name,
      catalog.cores[mark.core].name,
      show(mark.from),
      show(mark.to),
      mark.reason,
      if withdrawn.has(mark.number) { "withdrawn" } else { "active" },
    ])
  }

  table
}

pub fn versions(catalog: Catalog) -> Text {
  var table = row(["version", "cores", "ties"])
  for at, version in catalog.versions {
    table += row(["{at + 1}", "{version.core_count}", "{version.tie_count}"])
  }

  table
}

pub fn mappings(manifest: Manifest) -> Text {
  var table = row(["core", "offset", "splice_depth"])
  for id, core in manifest.cores {
    for knot in manifest.mappings[id].knots {
      table += row([core.name, show(knot.offset), show(knot.depth)])
    }
  }

  table
}
