// Starting and ending jobs.
part of catalog

// Fixes what each reference means to a new job. If the job is unfinished and has the same
// references, as when a scheduler submits it again, this restarts it.
pub fn Catalog.start(edit self, name: Name, references: Set<Reference>) {
  claim @keeps_other_jobs(old self, name)
  claim if succeeds {
    @jobs[name].state == :running and @jobs[name].drafts.is_empty()
  }

  // Whether it's new or resumed, the job is an ordinary one with just these names.
  claim if succeeds {
    not @jobs[name].is_rerun() and every reference: Reference {
      @jobs[name].pins.has(reference) == references.has(reference)
    }
  }

  // Each name is pinned to the files that it means now, or to a number that nobody has been given.
  claim if succeeds and not (old @jobs).has(name) {
    (old self).is_pinning(@jobs[name].pins, references)
  }

  // So it's never to write a generation that exists, or that another job is to write.
  claim if succeeds and not (old @jobs).has(name) {
    every reference, files in @jobs[name].pins {
      if reference.selector is :ahead(_) {
        every file in files {
          not @history.makers.has(file.generation) and not is_held(old @jobs, file)
        }
      }
    }
  }

  // A job never starts with an input that is already gone.
  claim if succeeds and not (old @jobs).has(name) {
    every reference, files in @jobs[name].pins {
      reference.selector is :ahead(_) or every file in files { @stored.has(file) }
    }
  }

  if @jobs.has(name) {
    job = @running_job(name)
    if job.is_rerun() or Set.of(job.pins.keys()) != references { fail Refusal.other_names(name) }
    return @restart(name)
  }

  for reference in references { @check_addition(reference, references) }
  pins = @pins_for(references)
  prove every reference, files in pins {
    if reference.selector is :ahead(_) {
      every file in files { not is_given_out(@groups, file.generation) }
    } else {
      every file in files { @stored.has(file) }
    }
  }

  reserve(pins, edit @groups)
  @jobs[name] = Job { pins }
}

fn Catalog.pins_for(self, references: Set<Reference>) -> Map<Reference, List<FileName>> {
  claim if succeeds { @is_pinning(result, references) }

  var pins = Map<Reference, List<FileName>>()
  for reference in references { pins[reference] = @files_to_pin(reference) }
  pins
}

// Gives out the numbers of the new generations among a job's pins.
fn reserve(pins: Map<Reference, List<FileName>>, edit groups: Map<Name, Group>) {
  claim every _, files in pins {
    every file in files { is_given_out(groups, file.generation) }
  }

  claim every name, _ in groups { (old groups).has(name) }
  claim every name, was in old groups {
    groups.get(name) is some(group)
      and group.limit == was.limit
      and group.active == was.active
      and group.last_number >= was.last_number
  }

  for _, files in pins {
    for file in files {
      groups[file.generation.group].reserve_up_to(file.generation.number)
    }
  }
}

// Closes the job's open steps, so that they can run again from their start.
pub fn Catalog.restart(edit self, name: Name) {
  claim @keeps_other_jobs(old self, name)
  claim succeeds == ((old @jobs).get(name) is some(job) and job.state == :running)
  claim if succeeds { @jobs[name].drafts.is_empty() }

  _ = @running_job(name)
  @jobs[name].restart()
}

pub fn Catalog.finish(edit self, name: Name) {
  claim @keeps_other_jobs(old self, name)
  claim if succeeds { @jobs[name].state == :finished }

  // A job doesn't finish with a step that is open, or that is planned and isn't sealed.
  claim if succeeds and (old @jobs)[name].state == :running {
    job = (old @jobs)[name]
    job.drafts.is_empty() and every step, _ in job.planned { job.sealed.has(step) }
  }

  job = @job(name)
  if job.state == :running and job.unsealed_step() is some(step) { fail Refusal.step_open(step) }
  @end(name, :finished)
}

// Discards the job's open steps. Those that it has sealed stay.
pub fn Catalog.abandon(edit self, name: Name) {
  claim @keeps_other_jobs(old self, name)
  claim if succeeds { @jobs[name].state == :abandoned }
  claim succeeds == ((old @jobs).get(name) is some(job) and job.state != :finished)

  @end(name, :abandoned)
}

pub fn Catalog.job(self, name: Name) -> read Job {
  @jobs.get(name) else fail Refusal.unknown_job(name)
}

// Returns, for each pinned file, the unfinished jobs that have pinned it.
pub fn Catalog.holders(self) -> Map<FileName, List<Name>> {
  claim every file: FileName { result.has(file) == is_held(@jobs, file) }

  var holders = Map<FileName, List<Name>>()
  for name, job in @jobs {
    invariant every file, _ in holders { is_held(@jobs, file) }
    invariant every other, done in @jobs {
      if done.state == :running and not _rest.has(other) {
        every _, files in done.pins {
          every file in files { holders.has(file) }
        }
      }
    }

    if job.state != :running { continue }
    spec earlier = holders
    pinned = job.pinned_files()
    for at, file in pinned {
      invariant every held, _ in holders { is_held(@jobs, held) }
      invariant every held, _ in earlier { holders.has(held) }
      invariant every held in pinned[..at] { holders.has(held) }

      holders.get_or_insert(file, []).push_unique(name)
    }
  }

  holders
}

fn Catalog.running_job(self, name: Name) -> read Job {
  job = @job(name)
  if job.state != :running { fail Refusal.job_ended(name, job.state) }
  job
}

// Ending a job again in the same way succeeds, so that a caller who missed the answer can retry.
fn Catalog.end(edit self, name: Name, state: State) {
  claim @keeps_other_jobs(old self, name)

  if @job(name).state == state { return }
  _ = @running_job(name)
  @jobs[name].state = state
  @jobs[name].drafts.clear()
  @jobs[name].earlier_reads.clear()
  @roll_off()
}

// Checks a reference to a new generation against the job's other references, and other jobs.
fn Catalog.check_addition(self, reference: Reference, references: Set<Reference>) {
  :ahead(count) = reference.selector else return
  if count > 1 and not references.has(Reference { ..reference, selector: :ahead(count - 1) }) {
    fail Refusal.skips_generation(reference)
  }

  group = reference.group
  is_update = references.any(other => other.group == group and other.selector is not :ahead(_))
  if is_update and @pending(group).first() is some((_, job)) {
    fail Refusal.update_pending(group, job)
  }
}

// Returns each new generation of a group that an unfinished job has reserved and not yet sealed,
// with that job, lowest number first.
pub fn Catalog.pending(self, group: Name) -> List<(Generation, Name)> {
  var pending = List<(Generation, Name)>()
  for name, job in @jobs {
    if job.state != :running { continue }
    for reference, files in job.pins {
      if reference.group != group or reference.selector is not :ahead(_) { continue }
      for file in files {
        if not @history.was_sealed(file) { pending.push((file.generation, name)) }
      }
    }
  }

  pending.sorted_by(((generation, _)) => generation.number)
}

fn Catalog.files_to_pin(self, reference: Reference) -> List<FileName> {
  claim if succeeds { @is_pin(reference, result) }

  if reference.selector is :ahead(count) {
    group = @groups.get(reference.group) else fail Refusal.unknown_group(reference.group)
    generation = Generation { group: reference.group, number: group.last_number + count }
    return [FileName { generation, version: 1 }]
  }

  files = @resolve_files(reference)
  for file in files {
    if not @stored.has(file) { fail Refusal.rolled_off(file) }
  }

  files
}
