// Taking a file's bytes in, by way of incoming/.
part of store

// Like `change`, for a change that adds the bytes of `source`, or of standard input if it's none.
pub fn change_with_file<T: Owned>(
  dir: Dir,
  source: Path?,
  apply: fn(edit Catalog, Content) -> T fails Refusal,
) -> T {
  name = new_incoming_name()
  path = incoming_file_path(dir, name)
  file = create_incoming(dir, path)
  {
    content = receive(source, file)
    change(dir, (edit catalog) => {
      outcome = apply(edit catalog, content)
      move_into_place(dir, path, content)
      outcome
    })
  } catch e {
    remove_incoming(dir, name) catch _ {}  // If this fails too, a later sweep removes it.
    fail e
  }
}

// The folder's lock keeps a sweep from finding the new file before it has a lock of its own.
fn create_incoming(dir: Dir, path: Str) -> io.File {
  _lock = lock(dir)
  if not dir.top.exists(dir.catalog_path) { fail Problem.no_catalog }

  // This may be a killed writer's second try.
  sweep_incoming(dir) catch e { warn_of_spare_file(e) }
  file = dir.top.create_new(path, replacing: none)
  file.lock()
  file
}

fn receive(source: Path?, file: io.File) -> Content {
  var hash = Sha256.new()
  for chunk in io.reader_or_stdin(source) {
    hash.add(chunk)
    file.add(chunk)
  }

  file.sync()  // Syncing is slow, so it's done here, before the folder is locked.
  content_of(hash)
}

fn content_of(hash: Sha256) -> Content { Content { size: hash.size(), sha256: hash.digest() } }

// This replaces a damaged copy, even if that is now an empty folder.
fn move_into_place(dir: Dir, from: Str, content: Content) {
  to = "{dir.files_path}/{content_name(content)}"
  _ = dir.top.remove_folder_if_empty(to, durable: false)
  dir.top.rename(from, to)
}
