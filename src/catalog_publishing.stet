// Adding new files to the catalog, whether they're put or a step has sealed them.
part of catalog

// Adds a file from outside as the group's next generation.
pub fn Catalog.put(edit self, name: Name, content: Content) -> FileName {
  claim succeeds == (old @groups).has(name)

  // The file is stored, and is the group's newest.
  claim if succeeds {
    result.generation.group == name
      and @stored.get(result) == content
      and @groups[name].active.last() == result.generation.number
  }

  // It's recorded as a step that read nothing.
  claim if succeeds {
    @history.adds_step(old @history, Run { job: none, inputs: [], outputs: [result] })
  }

  edit group = @groups.get(name) else fail Refusal.unknown_group(name)
  generation = Generation { group: name, number: group.reserve() }
  file = FileName { generation, version: 1 }
  var files = Map<FileName, Content>()
  files[file] = content
  @publish("{generation}", none, Run { job: none, inputs: [], outputs: [file] }, files)
  prove @groups[name].active.has(generation.number)
  prove @groups[name].active.last() == generation.number
  spec grown = @stored
  @roll_off()
  proof plans.survives_additions(@history, old @stored, grown, @stored)
  file
}

// Records a run, and stores its outputs. It's a new step's with that label, or else it repeats one.
fn Catalog.publish(
  edit self,
  label: Str,
  repeated: StepId?,
  take run: Run,
  files: Map<FileName, Content>,
) {
  proved require run.outputs == files.keys()
  proved require every _, job in @jobs {
    if job.state == :running {
      every step, action in job.planned { job.sealed.has(step) or action.step != repeated }
    }
  }

  claim @history.records(old @history, repeated, run)
  claim @history.seals(old @history, run.outputs)
  claim every file: FileName {
    @stored.get(file) == if files.has(file) { files.get(file) } else { (old @stored).get(file) }
  }

  claim takes_in(@groups, old @groups, files)

  if repeated is some(step) {
    // allow(slow-guard): it only looks at the files of this one step.
    @history.add_rerun(step, run)
  } else {
    // allow(slow-guard): so does this.
    @history.add_step(label, run)
  }

  prove every file: FileName {
    if @history.was_sealed(file) { files.has(file) or (old @history).was_sealed(file) }
  }

  add_files(files, edit @stored)
  activate(files, edit @groups)
}

fn add_files(files: Map<FileName, Content>, edit stored: Map<FileName, Content>) {
  proved require every file, _ in files { not stored.has(file) }
  claim every file: FileName {
    stored.get(file) == if files.has(file) { files.get(file) } else { (old stored).get(file) }
  }

  for file, content in files { stored[file] = content }
}

// Adds each new generation to its group. A new version takes the place of the old one, if it has
// one.
fn activate(files: Map<FileName, Content>, edit groups: Map<Name, Group>) {
  claim takes_in(groups, old groups, files)
  claim every file, _ in files { file.version > 1 or is_given_out(groups, file.generation) }

  for file, _ in files {
    invariant has_same_numbering(groups, old groups)
    invariant every generation: Generation {
      first = FileName { generation, version: 1 }
      is_kept_if_newest(
        groups,
        generation,
        is_active(old groups, generation) or (files.has(first) and not _rest.has(first)),
      )
    }

    if file.version == 1 {
      // allow(slow-guard): it searches a list that `activate` then sorts.
      groups[file.generation.group].activate(file.generation.number)
    }
  }
}
