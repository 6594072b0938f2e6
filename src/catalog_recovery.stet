// Recovering from a bad file.
part of catalog

// Marks one version, or else every version of a generation, since a rerun may have made the same
// bad data again. They may have rolled off, since what was derived from them may not have. Returns
// the files that it marked.
pub fn Catalog.mark_bad(edit self, reference: Reference) -> List<FileName> {
  // It marks every file that a step could have read under that name, and no other.
  claim if succeeds {
    meant = (old self).resolve(reference)
    every file: FileName {
      result.has(file) == (@history.was_sealed(file) and covers(reference, meant, file))
    }
  }

  claim if succeeds {
    every file: FileName {
      @history.bad.has(file) == (result.has(file) or (old @history.bad).has(file))
    }
  }

  files = @versions_named(reference)
  @history.mark_bad(files)
  @roll_off()  // The plan has changed, and may no longer read a file that it held.
  files
}

pub fn Catalog.plan(self) -> Plan { plans.make(@history, @stored) }

pub fn Catalog.missing(self, fetch: Fetch) -> Set<FileName> {
  plans.missing(@history, @stored, fetch)
}

// Starts a job that carries out the plan, and pins every file that the plan names. If the job is
// an unfinished rerun, this restarts it.
pub fn Catalog.start_rerun(edit self, name: Name, allows_blocked: Bool) {
  claim @keeps_other_jobs(old self, name)
  claim if succeeds {
    @jobs[name].is_running_rerun() and @jobs[name].drafts.is_empty()
  }

  // The job has just the plan's steps, in order, and pins just their files.
  claim if succeeds and not (old @jobs).has(name) {
    plan = plans.make(old @history, old @stored)
    @jobs[name].planned.values() == plan.actions
      and (every _, files in @jobs[name].pins { files.all(file => plan.names(file)) })
      and (allows_blocked or plan.blocked.is_empty())
  }

  if @jobs.has(name) {
    if not @running_job(name).is_rerun() { fail Refusal.other_names(name) }
    return @restart(name)
  }

  // Two at once would both make the same versions.
  for other, job in @jobs {
    if job.state == :running and job.is_rerun() { fail Refusal.rerun_pending(other) }
  }

  plan = @plan()
  if plan.blocked.first() is some(blocked) and (not allows_blocked or plan.actions.is_empty()) {
    fail Refusal.blocked(@history.steps[blocked.step].label, blocked.missing)
  }

  if plan.actions.is_empty() { fail Refusal.nothing_to_rerun }
  job = job_for(plan, @history)
  prove every action in plan.actions {
    every file in action.outputs { job.is_to_write(file, @history) }
  }

  prove every action in plan.actions {
    every file in action.inputs { @stored.has(file) or job.is_to_write(file, @history) }
  }

  prove job.is_on_course(@history)

  // Every file that it pins is stored, or is a version that hasn't been made yet.
  prove every action in plan.actions {
    every file in action.outputs {
      @history.makers.has(file.generation) and not @history.was_sealed(file)
    }
  }

  prove every _, files in job.pins {
    every file in files {
      @history.makers.has(file.generation) and (@stored.has(file) or not @history.was_sealed(file))
    }
  }

  @jobs[name] = job
}

// Returns a job that has each of a plan's actions under its step's label, and pins their files.
fn job_for(plan: Plan, history: History) -> Job {
  proved require every action in plan.actions {
    action.step < history.steps.size
      and (every file in action.inputs { plan.leaves_latest(file, history) })
      and (every file in action.outputs { plan.leaves_latest(file, history) })
  }

  claim result.state == :running and result.drafts.is_empty() and result.sealed.is_empty()
  claim result.earlier_reads.is_empty()
  claim result.planned.values() == plan.actions
  claim every label, action in result.planned {
    plan.actions.has(action) and history.steps[action.step].label == label
  }

  claim every action in plan.actions {
    result.planned.get(history.steps[action.step].label) == action
  }

  claim result.pins_plan()
  claim every _, files in result.pins { files.all(file => plan.names(file)) }

  var planned = Map<Text, Action>()
  for action in plan.actions {
    label = history.steps[action.step].label
    if planned.has(label) { panic("no two steps have the same label") }
    planned[label] = action
  }

  Job { pins: pins_by_generation(plan.files()), planned }
}

fn pins_by_generation(files: [FileName]) -> Map<Reference, List<FileName>> {
  proved require every a in files {
    every b in files { a.generation != b.generation or a == b }
  }

  claim every file in files { result.get(file.generation.reference()) == [file] }
  claim every _, pinned in result { pinned.all(file => files.has(file)) }

  var pins = Map<Reference, List<FileName>>()
  for file in files { pins[file.generation.reference()] = [file] }
  pins
}

// Returns what a reference means to a step that is being rerun. The names of its first job still
// mean the same generations, so its program needn't change.
fn Catalog.files_for_action(self, action: Action, reference: Reference) -> List<FileName>? {
  claim if result is some(files) { @means_again(action, reference, files) }
  claim if result is none {
    every files: List<FileName> { not @means_again(action, reference, files) }
  }

  first_job = @history.steps[action.step].runs[0].job
  planned = action.inputs + action.outputs
  if first_job is some(job) and @jobs[job].pins.get(reference) is some(first) {
    by_generation = Map.of(planned, file => (file.generation, copy file))

    // Part of what a name meant would pass for all of it.
    if not first.all(file => by_generation.has(file.generation)) { return none }
    return first.map(file => by_generation[file.generation])
  }

  spelled_out = try planned.first_where(
    file => reference == file.generation.reference() or reference == file.reference()
  )
  [spelled_out]
}

// A rerun clears its step's taint, so it has to redo all of that step.
fn check_complete(draft: Draft, action: Action) {
  claim succeeds == draft.completes(action)

  for file in action.inputs {
    if not draft.inputs.has(file) { fail Refusal.not_read(file) }
  }

  for file in action.outputs {
    if not draft.outputs.has(file) { fail Refusal.not_written(file) }
  }
}
