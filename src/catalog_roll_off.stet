// Which files stay, and rolling off the rest.
part of catalog

// Returns the latest version of each generation that is within its group's limit.
pub fn Catalog.active_files(self) -> Set<FileName> {
  claim every file: FileName { result.has(file) == @is_active_file(file) }

  var files = Set<FileName>()
  for name, group in @groups {
    invariant every file in files { @is_active_file(file) }
    invariant every file: FileName {
      if @is_active_file(file) and not _rest.has(file.generation.group) { files.has(file) }
    }

    spec earlier = files
    for at, number in group.active {
      invariant every file in files { @is_active_file(file) }
      invariant every file in earlier { files.has(file) }
      invariant every done in group.active[..at] {
        @history.latest(Generation { group: name, number: done }) is some(file) and files.has(file)
      }

      generation = Generation { group: name, number }
      files.add(@history.latest(generation) else panic("an active generation was sealed"))
    }
  }

  files
}

// Drops every file that isn't within its group's limit, restored, pinned by an unfinished job or
// read by the plan.
fn Catalog.roll_off(edit self) {
  claim identical(self, Catalog { ..old self, stored: @stored, expired: @expired })
  claim every file: FileName {
    is_needed =
      @restored.has(file) or is_held(@jobs, file) or plans.is_read(file, @history, old @stored)
    @stored.get(file)
      == if (old self).is_active_file(file) or is_needed { (old @stored).get(file) } else { none }
  }

  claim @has_no_spare_file()
  claim plans.is_as_if_kept(@history, old @stored, @stored)

  active = @active_files()
  holders = @holders()
  planned = @plan().inputs()
  spare = @stored.filter(
    (file, _) => not (active.has(file)
      or @restored.has(file)
      or holders.has(file)
      or planned.has(file))
  )
  expire(spare, edit @stored, edit @expired)
  prove every file: FileName {
    is_kept = active.has(file) or @restored.has(file) or holders.has(file) or planned.has(file)
    @stored.get(file) == if is_kept { (old @stored).get(file) } else { none }
  }

  proof plans.survives_roll_off(@history, old @stored, @stored)
}

fn expire(
  files: Map<FileName, Content>,
  edit stored: Map<FileName, Content>,
  edit expired: Map<FileName, Content>,
) {
  claim every file: FileName {
    stored.get(file) == (if files.has(file) { none } else { (old stored).get(file) })
      and expired.get(file)
        == if files.has(file) { files.get(file) } else { (old expired).get(file) }
  }

  for file, content in files { expired[file] = content }
  stored.retain((file, _) => not files.has(file))
}

// Returns all that the store has to keep: the sealed files, and what open steps have written.
pub fn Catalog.files_to_keep(self) -> List<(FileName, Content)> {
  claim every entry: (FileName, Content) { result.has(entry) == @needs(entry.0, entry.1) }

  var files = @stored.map((file, content) => (copy file, content))
  for _, job in @jobs {
    invariant every entry in files { @needs(entry.0, entry.1) }
    invariant every file, content in @stored { files.has((file, content)) }
    invariant every name, done in @jobs {
      _rest.has(name) or every entry: (FileName, Content) {
        if done.has_written(entry.0, entry.1) { files.has(entry) }
      }
    }

    files.append(job.unsealed_outputs())
  }

  files
}
