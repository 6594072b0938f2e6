// The text that commands print.
import ./catalog { Catalog }
import ./names { FileName, Name }

// Lists each group, and below it its stored files, newest first.
pub fn listing(catalog: Catalog) -> Text {
  files_by_group = catalog.stored.keys().group_by(file => file.generation.group)
  active = catalog.active_files()
  var text = ""
  for name in catalog.groups.keys().sorted() {
    group = catalog.groups[name]
    text.add("{name} limit {group.limit}\n")
    files = files_by_group.get(name) else continue
    var offset = 0
    for file in files.sorted_by(file => (-file.generation.number, -file.version)) {
      text.add("  {file} {catalog.stored[file].size.with_noun("byte", "bytes")}, ")
      if active.has(file) {
        text.add("@{offset}\n")
        offset -= 1
      } else {
        text.add("held by {catalog.holders(file).join(" ")}\n")
      }
    }
  }

  text
}

pub fn jobs(catalog: Catalog) -> Text {
  catalog.jobs.map((name, job) => "{name} {job.state.name}\n").join("")
}

pub fn status(catalog: Catalog, name: Name) -> Text {
  job = catalog.job(name)
  var text = "{name} {job.state.name}\n"
  for reference, file in job.pins { text.add("pin {reference} {file}\n") }
  text
}
