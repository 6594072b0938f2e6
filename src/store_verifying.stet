// Checking stored files against their checksums.
part of store

pub data Damage {
  file: FileName,
  read_error: io.Error?,  // none if its bytes are just lost or wrong
}

// Returns the files whose bytes are lost, damaged or unreadable. The long first pass takes no lock,
// so that jobs can go on. A file that fails it may just have rolled off, so it's checked again
// under one.
pub fn find_damage(dir: Dir) -> List<Damage> {
  suspects = Set.of(damaged_among(dir, load(dir).files_to_keep()).map(damage => damage.file))
  _lock = lock(dir)
  damaged_among(dir, load(dir).files_to_keep().filter(((name, _)) => suspects.has(name)))
}

fn damaged_among(dir: Dir, files: [(FileName, Content)]) -> List<Damage> {
  claim succeeds  // Nothing that is wrong with one file can hide the others.

  files_folder = dir.top.subfolder(dir.files_path) catch error {
    read_error = if error.reason is :missing { none } else { some(error) }
    return files.map(((file, _)) => Damage { file, read_error })
  }

  var damaged = List<Damage>()
  for (file, content) in files {
    open_content(files_folder, file, content).check() catch e {
      damaged.push(Damage { file, read_error: if e is io.Error(error) { error } else { none } })
    }
  }

  damaged
}

fn OpenedFile.check(self) {
  var hash = Sha256.new()
  @file.read_with(chunk => hash.add(chunk))
  if content_of(hash) != @content { fail Problem.damaged_file(@name) }
}
