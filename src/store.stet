// Keeps a catalog and its files in a folder:
//
//     catalog     the whole Catalog and a checksum. Replacing it is what commits a command.
//     files/      the files' bytes, each named by its SHA-256
//     incoming/   bytes that are still arriving, each under a random name
//
// A file is put in files/ before the catalog that names it is saved, and is removed only after a
// catalog that doesn't name it is. So a crash can leave spare files, but can't lose a needed one.
// store_names.stet has the forms of those names. Any other entry is a user's, and is left alone.
//
// There are three kinds of lock:
// - Commands take turns by a lock on the top folder. It's never held while a file's bytes are being
//   passed in or out, so commands on one catalog can be joined by pipes.
// - A command that prints more files than it can hold open has a shared lock on files/, which puts
//   off the sweep there.
// - A writer locks its file in incoming/, so that the sweep can tell it from a dead writer's.
part store_names, store_receiving, store_printing, store_verifying, store_sweeping

import bytes
import codec
import crc
import io
import sha256 { Sha256 }
import ./catalog { Catalog }
import ./names { Content, FileName }
import ./refusals { Refusal }

pub type Problem = no_catalog | folder_in_use | damaged_catalog | damaged_file(FileName)

pub fn Problem.message(self) -> Text {
  match self {
    :no_catalog => "there is no catalog in that folder (`init` makes one)"
    :folder_in_use => "that folder already has a catalog or other files"
    :damaged_catalog => "the catalog is damaged, or is from a later version of this program"
    :damaged_file(file) => "the stored copy of {file} is lost or damaged"
  }
}

// A catalog's folder, and where its three parts are in it. A command opens it once and keeps no
// path to it, since that may come to lead to another catalog.
pub type Dir { top: io.Folder, catalog_path: Text, files_path: Text, incoming_path: Text }

pub fn open_dir(path: Path, creates: Bool) -> Dir {
  top = if creates {
    io.Folder.open_or_create(path)
  } else {
    io.Folder.open_to_edit(path) catch io.Error { reason: :missing, .. } { fail Problem.no_catalog }
  }

  Dir {
    catalog_path: find_part(top, path, "catalog", "{path}/catalog"),
    files_path: find_part(top, path, "files", "{path}/files"),
    incoming_path: find_part(top, path, "incoming", "{path}/incoming"),
    top,
  }
}

// An open folder follows no link, so if a part is a link to another place in the folder, this
// returns that place. Any other link is left to fail when it's used, since not every command needs
// every part.
//
// `part_path` is `name` inside `path`. The caller spells it out, since stet can't check a path that
// is built here against the limits in package.stet.
fn find_part(top: io.Folder, path: Path, name: Str, part_path: Path) -> Text {
  if top.stat(name)?.kind is not some(:link) { return name }
  target = io.real_path(part_path) catch _ { return name }
  real_top = io.real_path(path)
  is_same_folder =
    io.stat(path) is some(now) and top.stat() is some(opened) and now.is_same_file(opened)
  if not is_same_folder { fail io.error(path, :changed) }
  target.strip_prefix("{real_top}/") else name
}

// Makes an empty catalog. It refuses a folder with other files, which may be a lost catalog's.
pub fn create(dir: Dir) {
  dir.top.make_folders(dir.files_path)
  dir.top.make_folders(dir.incoming_path)
  _lock = lock(dir)
  if dir.top.exists(dir.catalog_path)
      or not dir.top.list_names(dir.files_path).is_empty()
      or not dir.top.list_names(dir.incoming_path).is_empty() {
    fail Problem.folder_in_use
  }

  save(dir, Catalog.new())
}

// This needs no lock, since the catalog is replaced in one step.
pub fn load(dir: Dir) -> Catalog {
  saved = dir.top.read(dir.catalog_path) catch io.Error { reason: :missing, .. } {
    fail Problem.no_catalog
  }

  decode(saved) else fail Problem.damaged_catalog
}

// Looks at the catalog with the folder locked, so that its files can be opened, and changes
// nothing.
pub fn inspect<T: Owned, E>(dir: Dir, look: fn(Catalog) -> T fails E | io.Error | Problem) -> T {
  _lock = lock(dir)
  look(load(dir))
}

// Applies a change, and saves the result unless the change fails.
pub fn change<T: Owned, E>(
  dir: Dir,
  apply: fn(edit Catalog) -> T fails E | io.Error | Problem,
) -> T {
  // Files are swept only by a catalog that has just been saved.
  claim before sweep_files(_, swept) { last save(_, saved) returned _ and identical(saved, swept) }

  // A change that is reported as done has been saved.
  claim if succeeds { save returned _ }
  claim never uses files except [files.read, apply, lock, save, sweep_files, sweep_incoming]

  _lock = lock(dir)
  var catalog = load(dir)
  outcome = apply(edit catalog)

  // This comes first, since what a killed writer left may be filling the disk.
  sweep_incoming(dir) catch e { warn_of_spare_file(e) }

  // Save even if nothing changed. A command that was killed may have left a catalog that isn't yet
  // durable, and neither the sweep nor our caller may rely on that.
  save(dir, catalog)
  sweep_files(dir, catalog) catch e { warn_of_spare_file(e) }
  outcome
}

fn lock(dir: Dir) -> io.Lock { dir.top.lock() }

fn save(dir: Dir, catalog: Catalog) {
  claim if succeeds { io.Folder.save(durable: true) returned _ }

  dir.top.save(dir.catalog_path, encode(catalog))
}

fn encode(catalog: Catalog) -> List<u8> {
  var saved = bytes.encode(catalog)
  saved.put_le32(crc.crc32c(0, saved))
  saved
}

fn decode(saved: [u8]) -> Catalog? {
  body = try saved.slice(0, saved.size - 4)
  if saved.le32(body.size) != crc.crc32c(0, body) { return none }
  bytes.try_decode<Catalog>(body)
}
