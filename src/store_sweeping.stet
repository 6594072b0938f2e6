// Removing the store's own files once nothing needs them.
part of store

// Removes what failed commands have left. It's for a disk that is full, where no change could be
// saved, and so none would sweep.
pub fn reclaim(dir: Dir) {
  // A killed command may have left a catalog that isn't yet durable, so it's synced first.
  claim before sweep_files(_, swept) {
    last load(_) returned loaded
      and identical(loaded, swept)
      and io.Folder.sync(dir.top, "") returned _
  }

  claim never uses files except [files.read, lock, io.Folder.sync, sweep_files, sweep_incoming]

  _lock = lock(dir)
  catalog = load(dir)
  sweep_incoming(dir) catch e { warn_of_spare_file(e) }
  dir.top.sync()
  sweep_files(dir, catalog)
  dir.top.sync(dir.files_path)  // Otherwise a power cut could fill the disk again.
}

// Removes the files that have rolled off, and those that a crash left behind.
fn sweep_files(dir: Dir, catalog: Catalog) {
  // It never removes the bytes of a stored file, or of an open step's output.
  claim before remove_content(folder, name) {
    identical(folder, dir) and every entry: (FileName, Content) {
      if catalog.needs(entry.0, entry.1) { name != content_name(entry.1) }
    }
  }

  claim never uses files except [files.read, is_sweep_put_off, remove_content]

  if is_sweep_put_off(dir) { return }
  needed = Set.of(catalog.files_to_keep().map(((_, content)) => content_name(content)))
  for name in dir.top.list_names(dir.files_path) {
    if needed.has(name) or not is_content_name(name) { continue }
    remove_content(dir, name) catch e { warn_of_spare_file(e) }
  }
}

fn remove_content(dir: Dir, name: Str) {
  proved require is_content_name(name)  // Any other name is somebody else's.

  dir.top.remove("{dir.files_path}/{name}", durable: false)
}

fn put_off_sweep(files_folder: io.Folder) -> io.Lock { files_folder.lock(shared: true) }

// Call this only while the folder is locked, so that no reader can begin before the sweep ends.
fn is_sweep_put_off(dir: Dir) -> Bool {
  _lock = dir.top.subfolder(dir.files_path).lock(wait: 0s) catch io.Error { reason: :busy, .. } {
    return true
  }

  false
}

// Removes the incoming files whose writers have died.
fn sweep_incoming(dir: Dir) {
  claim never uses files except [files.read, io.File.lock, remove_incoming]

  for name in dir.top.list_names(dir.incoming_path) {
    if not is_incoming_name(name) { continue }
    remove_unless_locked(dir, name) catch e { warn_of_spare_file(e) }
  }
}

fn remove_unless_locked(dir: Dir, name: Str) {
  proved require is_incoming_name(name)

  path = incoming_file_path(dir, name)
  if dir.top.stat(path)?.kind is some(:file) {
    file = dir.top.open(path) catch io.Error { reason: :missing, .. } { return }
    file.lock(wait: 0s, shared: true) catch io.Error { reason: :busy, .. } { return }
  }

  remove_incoming(dir, name)
}

fn remove_incoming(dir: Dir, name: Str) {
  proved require is_incoming_name(name)  // Any other name is somebody else's.

  dir.top.remove(incoming_file_path(dir, name), durable: false)
}

fn warn_of_spare_file(e: io.Error) { Log.line("gens: warning: couldn't remove a spare file: {e}") }
