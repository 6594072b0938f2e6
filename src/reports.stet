// The text that commands print.
import ./catalog { Catalog }
import ./names { Content, FileName, Name }

// Lists each group, and below it its stored files, newest first.
pub fn listing(catalog: Catalog) -> Text {
  files_by_group = catalog.stored.keys().group_by(file => file.generation.group)
  active = catalog.active_files()
  var text = ""
  for name in catalog.groups.keys().sorted() {
    group = catalog.groups[name]
    text.add("{name} limit {group.limit}\n")
    files = files_by_group.get(name) else continue
    var offset = 0
    for file in files.sorted_by(file => (-file.generation.number, -file.version)) {
      text.add("  {file} {size_of(catalog.stored[file])}, ")
      if active.has(file) {
        text.add("@{offset}\n")
        offset -= 1
      } else {
        text.add("held by {catalog.holders(file).join(" ")}\n")
      }
    }
  }

  text
}

pub fn jobs(catalog: Catalog) -> Text {
  catalog.jobs.map((name, job) => "{name} {job.state.name}\n").join("")
}

pub fn status(catalog: Catalog, name: Name) -> Text {
  job = catalog.job(name)
  var text = "{name} {job.state.name}\n"
  for reference, file in job.pins { text.add("pin {reference} {file}\n") }
  for step, _ in job.sealed { text.add("sealed {step}\n") }
  for step, draft in job.drafts {
    text.add("open {step}\n")
    for file in draft.inputs { text.add("  read {file}\n") }
    for file, content in draft.outputs { text.add("  wrote {file} {size_of(content)}\n") }
  }

  text
}

// Says which step made a file and from what, and which steps have read it.
pub fn lineage(catalog: Catalog, file: FileName) -> Text {
  (maker, made) = catalog.history.origin(file)
  var text = "{file} {if catalog.stored.has(file) { "stored" } else { "rolled off" }}\n"
  text.add(if made.job is none { "put from outside\n" } else { "made by {maker.label}\n" })
  for input in made.inputs { text.add("from {input}\n") }
  for step in catalog.history.steps {
    for run in step.runs {
      if run.inputs.has(file) { text.add("read by {step.label}\n") }
    }
  }

  text
}

pub fn lines(files: [FileName]) -> Text { files.map(file => "{file}\n").join("") }

fn size_of(content: Content) -> Text { content.size.with_noun("byte", "bytes") }
