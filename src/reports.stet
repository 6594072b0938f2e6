// The text that commands print.
import ./catalog { Catalog }
import ./names { FileName }

// Lists each group, and below it its stored files, newest first.
pub fn listing(catalog: Catalog) -> Text {
  files_by_group = catalog.stored.keys().group_by(file => file.generation.group)
  var text = ""
  for name in catalog.groups.keys().sorted() {
    text.add("{name} limit {catalog.groups[name].limit}\n")
    files = files_by_group.get(name) else continue
    for file in files.sorted_by(file => (-file.generation.number, -file.version)) {
      text.add(
        "  {file} {place(catalog, file)} {catalog.stored[file].size.with_noun("byte", "bytes")}\n"
      )
    }
  }

  text
}

// Returns a stored file's relative name, without its group.
fn place(catalog: Catalog, file: FileName) -> Text {
  active = catalog.groups[file.generation.group].active
  position = active.find(file.generation.number) else panic("a stored file is active")
  "@{position + 1 - active.size}"
}
