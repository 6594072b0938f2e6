// The terms in which the catalog's claims are written.
part of catalog

spec fn is_given_out(groups: Map<Name, Group>, generation: Generation) -> Bool {
  groups.get(generation.group) is some(group) and generation.number <= group.last_number
}

// Whether a generation is within its group's limit.
spec fn is_active(groups: Map<Name, Group>, generation: Generation) -> Bool {
  groups.get(generation.group) is some(group) and group.active.has(generation.number)
}

// Whether a file is the latest version of a generation that is within its group's limit.
spec fn Catalog.is_active_file(self, file: FileName) -> Bool {
  is_active(@groups, file.generation) and @history.latest(file.generation) == file
}

spec fn is_held(jobs: Map<Name, Job>, file: FileName) -> Bool {
  any _, job in jobs { job.state == :running and job.has_pinned(file) }
}

spec fn Catalog.has_no_spare_file(self) -> Bool {
  every file, _ in @stored {
    @is_active_file(file)
      or @restored.has(file)
      or is_held(@jobs, file)
      or plans.is_read(file, @history, @stored)
  }
}

// A generation that is a candidate is within its limit unless the group is full of newer ones. Any
// other isn't.
spec fn is_kept_if_newest(
  groups: Map<Name, Group>,
  generation: Generation,
  is_candidate: Bool,
) -> Bool {
  if is_active(groups, generation) {
    is_candidate
  } else {
    not is_candidate
      or (groups.get(generation.group) is some(group) and group.has_outgrown(generation.number))
  }
}

spec fn Catalog.keeps_newest_since(self, before: Catalog) -> Bool {
  every generation: Generation {
    is_new = @history.makers.has(generation) and not before.history.makers.has(generation)
    is_kept_if_newest(@groups, generation, is_active(before.groups, generation) or is_new)
  }
}

spec fn has_same_numbering(groups: Map<Name, Group>, before: Map<Name, Group>) -> Bool {
  (every name, _ in groups { before.has(name) }) and every name, was in before {
    groups.get(name) is some(group)
      and group.limit == was.limit
      and group.last_number == was.last_number
  }
}

// Whether the groups have the newest of what they had and of the new generations among some files.
spec fn takes_in(
  groups: Map<Name, Group>,
  before: Map<Name, Group>,
  files: Map<FileName, Content>,
) -> Bool {
  has_same_numbering(groups, before) and every generation: Generation {
    is_new = files.has(FileName { generation, version: 1 })
    is_kept_if_newest(groups, generation, is_active(before, generation) or is_new)
  }
}

// Whether a reference means this sealed file now.
spec fn Catalog.means(self, reference: Reference, file: FileName) -> Bool {
  number = file.generation.number
  file.generation.group == reference.group
    and @groups.get(reference.group) is some(group)
    and match reference.selector {
      :back(count) => @is_active_file(file) and group.active.count(other => other > number) == count
      :ahead(_) | :all => false
      :numbered(wanted) => number == wanted and @history.latest(file.generation) == file
      :exact(wanted, version) =>
        number == wanted and file.version == version and @history.was_sealed(file)
    }
}

// Whether a reference means just these files now. `@all` has each active file of its group once,
// oldest first.
spec fn Catalog.means_files(self, reference: Reference, files: [FileName]) -> Bool {
  if reference.selector is not :all { return files is [file] and @means(reference, file) }
  files.size > 0
    and (every at in 1..files.size {
      files[at - 1].generation.number < files[at].generation.number
    })
    and every file: FileName {
      files.has(file) == (file.generation.group == reference.group and @is_active_file(file))
    }
}

// Whether a file is part of what a reference names, given the file that it means now. Without a
// version it names a whole generation.
spec fn covers(reference: Reference, meant: FileName, file: FileName) -> Bool {
  if reference.selector is :exact(_, _) {
    file == meant
  } else {
    file.generation == meant.generation
  }
}

// Whether a reference means these planned files to a step that is being rerun. A name that the
// step's first job pinned means the generations that it did then. Any other has to spell one out.
spec fn Catalog.means_again(self, action: Action, reference: Reference, files: [FileName]) -> Bool {
  if not files.all(file => action.names(file)) { return false }
  if @history.steps.get(action.step) is some(step)
      and step.runs[0].job is some(name)
      and @jobs.get(name) is some(job)
      and job.pins.get(reference) is some(first) {
    files.size == first.size and every at, file in files { file.generation == first[at].generation }
  } else {
    files is [file] and reference.group == file.generation.group and match reference.selector {
      :numbered(number) => number == file.generation.number
      :exact(number, version) => number == file.generation.number and version == file.version
      :back(_) | :ahead(_) | :all => false
    }
  }
}

// Whether a reference means these files to a step of a job.
spec fn Catalog.means_to_step(
  self,
  name: Name,
  step: Text,
  reference: Reference,
  files: [FileName],
) -> Bool {
  @jobs.get(name) is some(job)
    and if job.planned.is_empty() {
      job.pins.get(reference) is some(pinned) and pinned == files
    } else {
      job.planned.get(step) is some(action) and @means_again(action, reference, files)
    }
}

// Whether a step has a valid name and isn't sealed, and its job is unfinished.
spec fn Catalog.may_work(self, name: Name, step: Text) -> Bool {
  @jobs.get(name) is some(job)
    and job.state == :running
    and not job.sealed.has(step)
    and if job.planned.is_empty() { names.is_name(step) } else { job.planned.has(step) }
}

spec fn Catalog.is_pin(self, reference: Reference, files: [FileName]) -> Bool {
  if reference.selector is :ahead(count) {
    @groups.get(reference.group) is some(group)
      and files is [file]
      and file.generation.group == reference.group
      and file.generation.number == group.last_number + count
      and file.version == 1
  } else {
    @means_files(reference, files) and every file in files { @stored.has(file) }
  }
}

spec fn Catalog.is_pinning(
  self,
  pins: Map<Reference, List<FileName>>,
  references: Set<Reference>,
) -> Bool {
  (every reference in references { pins.has(reference) })
    and every reference, files in pins { references.has(reference) and @is_pin(reference, files) }
}

// Whether a file with these bytes is stored, or is what an open step has written.
pub spec fn Catalog.needs(self, file: FileName, content: Content) -> Bool {
  @stored.get(file) == content or any _, job in @jobs { job.has_written(file, content) }
}

spec fn Catalog.draft_of(self, name: Name, step: Text) -> Draft? {
  if @jobs.get(name) is some(job) { job.drafts.get(step) } else { none }
}

// Whether a read is among those that sealing the step would record.
spec fn Catalog.has_read(self, name: Name, step: Text, file: FileName) -> Bool {
  @jobs.get(name) is some(job) and job.work_of(step).inputs.has(file)
}

spec fn Catalog.keeps_other_jobs(self, before: Catalog, name: Name) -> Bool {
  every other, job in before.jobs { other == name or identical(@jobs.get(other), some(job)) }
}

spec fn Catalog.keeps_other_steps(self, before: Catalog, job: Name, step: Text) -> Bool {
  @keeps_other_jobs(before, job) and every other: Text {
    other == step
      or (identical(@draft_of(job, other), before.draft_of(job, other))
        and identical(@jobs.get(job)?.work_of(other), before.jobs.get(job)?.work_of(other)))
  }
}
