// Opening stored files while the folder is locked, and printing them once it isn't.
part of store

// A group may have more files than a process can have open. This is enough for a month of them.
const max_open_files = 40

// Stored files that stay readable even if they roll off meanwhile. The first are held open. If
// there are more, a shared lock on files/ puts off the sweep, so that each can be opened in turn.
pub type Opened {
  files_folder: io.Folder,
  first: List<OpenedFile>,
  rest: List<(FileName, Content)>,
  _lock: io.Lock?,
}

type OpenedFile { name: FileName, content: Content, file: io.File }

// Call this only while the folder is locked, as it is inside `change` and `inspect`.
pub fn open(dir: Dir, catalog: Catalog, names: [FileName]) -> Opened {
  files = names.map(name => (copy name, catalog.content(name)))
  files_folder = dir.top.subfolder(dir.files_path) catch io.Error { reason: :missing, .. } {
    fail Problem.damaged_file(names[0])
  }

  first = files.first_items(max_open_files)
    .map(((name, content)) => open_content(files_folder, name, content))
  rest = copy files[first.size..]
  Opened {
    first,
    rest,
    _lock: if rest.is_empty() { none } else { put_off_sweep(files_folder) },
    files_folder,
  }
}

fn open_content(files_folder: io.Folder, name: FileName, content: Content) -> OpenedFile {
  file = files_folder.open(content_name(content)) catch io.Error { reason: :missing, .. } {
    fail Problem.damaged_file(name)
  }

  OpenedFile { name, content, file }
}

// Checks all of the files before printing any, since a pipeline may not notice an exit code.
pub fn Opened.print(self) {
  @each_file(opened => opened.check())
  @each_file(opened => opened.file.read_with(chunk => io.write_stdout(chunk)))
}

fn Opened.each_file(self, visit: fn(OpenedFile) fails io.Error | Problem) {
  for opened in @first { visit(opened) }
  for (name, content) in @rest { visit(open_content(@files_folder, name, content)) }
}
