// Keeps a catalog and its files in a folder:
//
//     catalog     the whole Catalog and a checksum. Replacing it is what commits a command.
//     files/      the files' bytes, each named by its SHA-256 in 64 hex digits
//     incoming/   bytes that are still arriving, each named by 32 hex digits and locked by its writer
//
// A file is put in files/ before the catalog that names it is saved, and is removed only after a
// catalog that doesn't name it is. So a crash can leave spare files, but can't lose a needed one.
// An entry with any other form of name is a user's, and is left alone.
//
// Commands take turns by a lock on the folder. It's never held while a file's bytes are being
// passed in or out, so commands on one catalog can be joined by pipes.
import bytes
import codec
import crc
import io
import sha256 { Sha256 }
import ./catalog { Catalog }
import ./names { Content, FileName }
import ./refusals { Refusal }

pub type Problem = no_catalog | folder_in_use | damaged_catalog | damaged_file(FileName)

pub fn Problem.message(self) -> Text {
  match self {
    :no_catalog => "there is no catalog in that folder (`init` makes one)"
    :folder_in_use => "that folder already has a catalog or other files"
    :damaged_catalog => "the catalog is damaged, or is from a later version of this program"
    :damaged_file(file) => "the stored copy of {file} is lost or damaged"
  }
}

// A catalog's folder, and where its three parts are in it. A command opens it once and keeps no
// path to it, since that may come to lead to another catalog.
pub type Dir { top: io.Folder, catalog_path: Text, files_path: Text, incoming_path: Text }

pub fn open_dir(path: Path, creates: Bool) -> Dir {
  top = if creates {
    io.Folder.open_or_create(path)
  } else {
    io.Folder.open_to_edit(path) catch io.Error { reason: :missing, .. } { fail Problem.no_catalog }
  }

  Dir {
    catalog_path: find_part(top, path, "catalog", "{path}/catalog"),
    files_path: find_part(top, path, "files", "{path}/files"),
    incoming_path: find_part(top, path, "incoming", "{path}/incoming"),
    top,
  }
}

// An open folder follows no link, so if a part is a link to another place in the folder, this
// returns that place. Any other link is left to fail when it's used, since not every command needs
// every part.
//
// `part_path` is `name` inside `path`. The caller spells it out, since stet can't check a path that
// is built here against the limits in package.stet.
fn find_part(top: io.Folder, path: Path, name: Str, part_path: Path) -> Text {
  if top.stat(name)?.kind is not some(:link) { return name }
  target = io.real_path(part_path) catch _ { return name }
  real_top = io.real_path(path)
  is_same_folder =
    io.stat(path) is some(now) and top.stat() is some(opened) and now.is_same_file(opened)
  if not is_same_folder { fail io.error(path, :changed) }
  target.strip_prefix("{real_top}/") else name
}

// Makes an empty catalog. It refuses a folder with other files, which may be a lost catalog's.
pub fn create(dir: Dir) {
  dir.top.make_folders(dir.files_path)
  dir.top.make_folders(dir.incoming_path)
  _lock = lock(dir)
  if dir.top.exists(dir.catalog_path)
      or not dir.top.list_names(dir.files_path).is_empty()
      or not dir.top.list_names(dir.incoming_path).is_empty() {
    fail Problem.folder_in_use
  }

  save(dir, Catalog.new())
}

// This needs no lock, since the catalog is replaced in one step.
pub fn load(dir: Dir) -> Catalog {
  saved = dir.top.read(dir.catalog_path) catch io.Error { reason: :missing, .. } {
    fail Problem.no_catalog
  }

  decode(saved) else fail Problem.damaged_catalog
}

// Applies a change, and saves the result unless the change fails.
pub fn change<T: Owned, E>(
  dir: Dir,
  apply: fn(edit Catalog) -> T fails E | io.Error | Problem,
) -> T {
  // Files are swept only by a catalog that has just been saved.
  claim before sweep_files(_, swept) { last save(_, saved) returned _ and identical(saved, swept) }

  // A change that is reported as done has been saved.
  claim if succeeds { save returned _ }
  claim never uses files except [files.read, apply, lock, save, sweep_files, sweep_incoming]

  _lock = lock(dir)
  var catalog = load(dir)
  outcome = apply(edit catalog)

  // This comes first, since what a killed writer left may be filling the disk.
  sweep_incoming(dir) catch e { warn_of_spare_file(e) }

  // Save even if nothing changed. A command that was killed may have left a catalog that isn't yet
  // durable, and neither the sweep nor our caller may rely on that.
  save(dir, catalog)
  sweep_files(dir, catalog) catch e { warn_of_spare_file(e) }
  outcome
}

// Like `change`, for a change that adds the bytes of `source`, or of standard input if it's none.
pub fn change_with_file<T: Owned>(
  dir: Dir,
  source: Path?,
  apply: fn(edit Catalog, Content) -> T fails Refusal,
) -> T {
  name = new_incoming_name()
  path = incoming_file_path(dir, name)
  file = create_incoming(dir, path)
  {
    content = receive(source, file)
    change(dir, (edit catalog) => {
      outcome = apply(edit catalog, content)
      move_into_place(dir, path, content)
      outcome
    })
  } catch e {
    remove_incoming(dir, name) catch _ {}  // If this fails too, a later sweep removes it.
    fail e
  }
}

// Removes what failed commands have left. It's for a disk that is full, where no change could be
// saved, and so none would sweep.
pub fn reclaim(dir: Dir) {
  // A killed command may have left a catalog that isn't yet durable, so it's synced first.
  claim before sweep_files(_, swept) {
    last load(_) returned loaded
      and identical(loaded, swept)
      and io.Folder.sync(dir.top, "") returned _
  }

  claim never uses files except [files.read, lock, io.Folder.sync, sweep_files, sweep_incoming]

  _lock = lock(dir)
  catalog = load(dir)
  sweep_incoming(dir) catch e { warn_of_spare_file(e) }
  dir.top.sync()
  sweep_files(dir, catalog)
  dir.top.sync(dir.files_path)  // Otherwise a power cut could fill the disk again.
}

// A group may have more files than a process can have open. This is enough for a month of them.
const max_open_files = 40

// Stored files that stay readable even if they roll off meanwhile. The first are held open. If
// there are more, a shared lock on files/ puts off the sweep, so that each can be opened in turn.
pub type Opened {
  files_folder: io.Folder,
  first: List<OpenedFile>,
  rest: List<(FileName, Content)>,
  _lock: io.Lock?,
}

type OpenedFile { name: FileName, content: Content, file: io.File }

// Looks at the catalog with the folder locked, so that its files can be opened, and changes
// nothing.
pub fn inspect<T: Owned, E>(dir: Dir, look: fn(Catalog) -> T fails E | io.Error | Problem) -> T {
  _lock = lock(dir)
  look(load(dir))
}

// Call this only while the folder is locked, as it is inside `change` and `inspect`.
pub fn open(dir: Dir, catalog: Catalog, names: [FileName]) -> Opened {
  files = names.map(name => (copy name, catalog.content(name)))
  files_folder = dir.top.subfolder(dir.files_path) catch io.Error { reason: :missing, .. } {
    fail Problem.damaged_file(names[0])
  }

  first = files.first_items(max_open_files)
    .map(((name, content)) => open_content(files_folder, name, content))
  rest = copy files[first.size..]
  Opened {
    first,
    rest,
    _lock: if rest.is_empty() { none } else { put_off_sweep(files_folder) },
    files_folder,
  }
}

fn put_off_sweep(files_folder: io.Folder) -> io.Lock { files_folder.lock(shared: true) }

// Call this only while the folder is locked, so that no reader can begin before the sweep ends.
fn is_sweep_put_off(dir: Dir) -> Bool {
  _lock = dir.top.subfolder(dir.files_path).lock(wait: 0s) catch io.Error { reason: :busy, .. } {
    return true
  }

  false
}

pub data Damage {
  file: FileName,
  read_error: io.Error?,  // none if its bytes are just lost or wrong
}

// Returns the files whose bytes are lost, damaged or unreadable. The long first pass takes no lock,
// so that jobs can go on. A file that fails it may just have rolled off, so it's checked again
// under one.
pub fn find_damage(dir: Dir) -> List<Damage> {
  suspects = Set.of(damaged_among(dir, load(dir).files_to_keep()).map(damage => damage.file))
  _lock = lock(dir)
  damaged_among(dir, load(dir).files_to_keep().filter(((name, _)) => suspects.has(name)))
}

fn damaged_among(dir: Dir, files: [(FileName, Content)]) -> List<Damage> {
  claim succeeds  // Nothing that is wrong with one file can hide the others.

  files_folder = dir.top.subfolder(dir.files_path) catch error {
    read_error = if error.reason is :missing { none } else { some(error) }
    return files.map(((file, _)) => Damage { file, read_error })
  }

  var damaged = List<Damage>()
  for (file, content) in files {
    open_content(files_folder, file, content).check() catch e {
      damaged.push(Damage { file, read_error: if e is io.Error(error) { error } else { none } })
    }
  }

  damaged
}

fn open_content(files_folder: io.Folder, name: FileName, content: Content) -> OpenedFile {
  file = files_folder.open(content_name(content)) catch io.Error { reason: :missing, .. } {
    fail Problem.damaged_file(name)
  }

  OpenedFile { name, content, file }
}

// Checks all of the files before printing any, since a pipeline may not notice an exit code.
pub fn Opened.print(self) {
  @each_file(opened => opened.check())
  @each_file(opened => opened.file.read_with(chunk => io.write_stdout(chunk)))
}

fn Opened.each_file(self, visit: fn(OpenedFile) fails io.Error | Problem) {
  for opened in @first { visit(opened) }
  for (name, content) in @rest { visit(open_content(@files_folder, name, content)) }
}

fn OpenedFile.check(self) {
  var hash = Sha256.new()
  @file.read_with(chunk => hash.add(chunk))
  if content_of(hash) != @content { fail Problem.damaged_file(@name) }
}

fn lock(dir: Dir) -> io.Lock { dir.top.lock() }

fn save(dir: Dir, catalog: Catalog) {
  claim if succeeds { io.Folder.save(durable: true) returned _ }

  dir.top.save(dir.catalog_path, encode(catalog))
}

fn encode(catalog: Catalog) -> List<u8> {
  var saved = bytes.encode(catalog)
  saved.put_le32(crc.crc32c(0, saved))
  saved
}

fn decode(saved: [u8]) -> Catalog? {
  body = try saved.slice(0, saved.size - 4)
  if saved.le32(body.size) != crc.crc32c(0, body) { return none }
  bytes.try_decode<Catalog>(body)
}

// The store's own names have just this many lowercase hex digits, as README.md promises.
const content_name_digits = 64
const incoming_name_digits = 32

// Returns the name that some bytes have in files/.
fn content_name(content: Content) -> Text {
  claim is_content_name(result)

  codec.hex(content.sha256)
}

fn new_incoming_name() -> Text {
  claim is_incoming_name(result)

  codec.hex(Random.bytes(incoming_name_digits / 2))
}

fn is_content_name(name: Str) -> Bool { is_hex(name, content_name_digits) }

fn is_incoming_name(name: Str) -> Bool { is_hex(name, incoming_name_digits) }

fn incoming_file_path(dir: Dir, name: Str) -> Text { "{dir.incoming_path}/{name}" }

fn is_hex(name: Str, digits: Int) -> Bool {
  name.size == digits and name.bytes.all(byte => byte is '0'..='9' | 'a'..='f')
}

fn content_of(hash: Sha256) -> Content { Content { size: hash.size(), sha256: hash.digest() } }

// The folder's lock keeps a sweep from finding the new file before it has a lock of its own.
fn create_incoming(dir: Dir, path: Str) -> io.File {
  _lock = lock(dir)
  if not dir.top.exists(dir.catalog_path) { fail Problem.no_catalog }

  // This may be a killed writer's second try.
  sweep_incoming(dir) catch e { warn_of_spare_file(e) }
  file = dir.top.create_new(path, replacing: none)
  file.lock()
  file
}

fn receive(source: Path?, file: io.File) -> Content {
  var hash = Sha256.new()
  for chunk in io.reader_or_stdin(source) {
    hash.add(chunk)
    file.add(chunk)
  }

  file.sync()  // Syncing is slow, so it's done here, before the folder is locked.
  content_of(hash)
}

// This replaces a damaged copy, even if that is now an empty folder.
fn move_into_place(dir: Dir, from: Str, content: Content) {
  to = "{dir.files_path}/{content_name(content)}"
  _ = dir.top.remove_folder_if_empty(to, durable: false)
  dir.top.rename(from, to)
}

// Removes the files that have rolled off, and those that a crash left behind.
fn sweep_files(dir: Dir, catalog: Catalog) {
  // It never removes the bytes of a stored file, or of an open step's output.
  claim before remove_content(folder, name) {
    identical(folder, dir) and every entry: (FileName, Content) {
      if catalog.needs(entry.0, entry.1) { name != content_name(entry.1) }
    }
  }

  claim never uses files except [files.read, is_sweep_put_off, remove_content]

  if is_sweep_put_off(dir) { return }
  needed = Set.of(catalog.files_to_keep().map(((_, content)) => content_name(content)))
  for name in dir.top.list_names(dir.files_path) {
    if needed.has(name) or not is_content_name(name) { continue }
    remove_content(dir, name) catch e { warn_of_spare_file(e) }
  }
}

fn remove_content(dir: Dir, name: Str) {
  proved require is_content_name(name)  // Any other name is somebody else's.

  dir.top.remove("{dir.files_path}/{name}", durable: false)
}

// Removes the incoming files whose writers have died.
fn sweep_incoming(dir: Dir) {
  claim never uses files except [files.read, io.File.lock, remove_incoming]

  for name in dir.top.list_names(dir.incoming_path) {
    if not is_incoming_name(name) { continue }
    remove_unless_locked(dir, name) catch e { warn_of_spare_file(e) }
  }
}

fn remove_unless_locked(dir: Dir, name: Str) {
  proved require is_incoming_name(name)

  path = incoming_file_path(dir, name)
  if dir.top.stat(path)?.kind is some(:file) {
    file = dir.top.open(path) catch io.Error { reason: :missing, .. } { return }
    file.lock(wait: 0s, shared: true) catch io.Error { reason: :busy, .. } { return }
  }

  remove_incoming(dir, name)
}

fn remove_incoming(dir: Dir, name: Str) {
  proved require is_incoming_name(name)  // Any other name is somebody else's.

  dir.top.remove(incoming_file_path(dir, name), durable: false)
}

fn warn_of_spare_file(e: io.Error) { Log.line("gens: warning: couldn't remove a spare file: {e}") }
