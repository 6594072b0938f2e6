// A step's reads and writes, and sealing them.
part of catalog

// Records that a step reads the files that a name means, and returns which those are.
pub fn Catalog.read(edit self, job: Name, step: Text, reference: Reference) -> List<FileName> {
  claim if succeeds {
    @jobs[job].is_rerun() or @jobs[job].pins.get(reference) == result
  }

  // In a rerun, they're among the step's planned inputs, from the generations that the name first
  // meant.
  claim if succeeds and @jobs[job].is_rerun() {
    @jobs[job].planned.get(step) is some(action)
      and result.all(file => action.inputs.has(file))
      and (old self).means_again(action, reference, result)
  }

  // A step that isn't sealed can read any sealed files that a name means to it.
  claim every files: List<FileName> {
    if (old self).may_work(job, step)
        and (old self).means_to_step(job, step, reference, files)
        and files.all(file => @history.was_sealed(file)) {
      succeeds and result == files
    }
  }

  // None of them has rolled off.
  claim if succeeds { result.all(file => @stored.has(file)) }

  // The step has then read each of them as well, and nothing else has changed in any draft.
  claim @keeps_other_steps(old self, job, step)
  claim if succeeds {
    @draft_of(job, step) is some(draft)
      and draft.adds_inputs((old @jobs)[job].work_of(step), result)
  }

  files = @files_for_step(job, step, reference)
  for file in files {
    if not @history.was_sealed(file) { fail Refusal.not_sealed(file) }
  }

  @jobs[job].draft(step).inputs.extend(files)
  files
}

// Keeps a step's output, which nobody can read until the step is sealed. A second write by the
// same step replaces the first.
pub fn Catalog.write(edit self, job: Name, step: Text, reference: Reference, content: Content) {
  // The step has then written the file that the name means, and nothing else has changed in any
  // draft.
  claim @keeps_other_steps(old self, job, step)
  claim if succeeds {
    @draft_of(job, step) is some(draft) and any file, _ in draft.outputs {
      (old self).means_to_step(job, step, reference, [file])
        and not @history.was_sealed(file)
        and draft.adds_output((old @jobs)[job].work_of(step), file, content)
    }
  }

  [file] = @files_for_step(job, step, reference) else panic("a write names one file")
  if @history.was_sealed(file) { fail Refusal.immutable(file) }
  if @jobs[job].writer_of(file) is some(writer) and writer != step {
    fail Refusal.other_writer(file, writer)
  }

  @jobs[job].draft(step).outputs[file] = content
}

// Makes all of a step's outputs visible at once, and records what they were made from. Sealing a
// step again changes nothing. Returns the outputs.
pub fn Catalog.seal(edit self, job: Name, step: Text) -> List<FileName> {
  claim @keeps_other_steps(old self, job, step)
  claim if succeeds { @jobs[job].sealed.get(step) == result }
  claim if (old @jobs).get(job) is some(before) and before.sealed.has(step) {
    succeeds and identical(self, old self)
  }

  // Each output is stored as it was written, even if its generation is already past its limit.
  claim if succeeds
      and (old self).draft_of(job, step) is some(draft)
      and not (old @jobs)[job].sealed.has(step) {
    every file, content in draft.outputs { @stored.get(file) == content }
  }

  // A planned step is sealed only when it has read and written all that its plan lists.
  claim if succeeds
      and not (old @jobs)[job].sealed.has(step)
      and (old @jobs)[job].planned.get(step) is some(action) {
    (old self).draft_of(job, step) is some(draft) and draft.completes(action)
  }

  // It records one run, with exactly the step's reads and writes. A planned step's goes under the
  // step that it repeats.
  claim if succeeds and not (old @jobs)[job].sealed.has(step) {
    (old self).draft_of(job, step) is some(draft)
      and result == draft.outputs.keys()
      and @draft_of(job, step) is none
      and @history.records(old @history, (old @jobs)[job].planned.get(step)?.step, Run {
        job,
        inputs: draft.inputs.keys(),
        outputs: result,
      })
  }

  if @job(job).sealed.get(step) is some(outputs) { return outputs }
  draft = @running_job(job).drafts.get(step) else fail Refusal.empty_step(step)
  outputs = draft.outputs.keys()
  run = Run { job, inputs: draft.inputs.keys(), outputs }
  if @jobs[job].planned.get(step) is some(action) { check_complete(draft, action) }
  repeated = @jobs[job].planned.get(step)?.step
  @jobs[job].mark_sealed(step, outputs)
  @publish("{job}/{step}", repeated, run, draft.outputs)

  // The job holds its outputs, so they outlast the roll-off.
  prove every file, _ in draft.outputs { @jobs[job].has_pinned(file) and is_held(@jobs, file) }
  prove every file, content in draft.outputs { @stored.get(file) == content }

  spec grown = @stored
  @roll_off()
  proof plans.survives_additions(@history, old @stored, grown, @stored)
  outputs
}

// Returns what a reference means to a step that is still open.
fn Catalog.files_for_step(self, name: Name, step: Text, reference: Reference) -> List<FileName> {
  claim if succeeds {
    @jobs.get(name) is some(job)
      and job.state == :running
      and result.all(file => job.has_pinned(file))
  }

  claim if succeeds {
    @may_work(name, step) and @means_to_step(name, step, reference, result)
  }

  claim every files: List<FileName> {
    if @may_work(name, step) and @means_to_step(name, step, reference, files) {
      succeeds and result == files
    }
  }

  job = @running_job(name)
  if job.sealed.has(step) { fail Refusal.step_sealed(step) }
  if job.is_rerun() {
    action = job.planned.get(step) else fail Refusal.not_planned(step)
    return @files_for_action(action, reference) else fail Refusal.not_in_step(reference, step)
  }

  if not names.is_name(step) { fail Refusal.bad_step_name(step) }
  job.pins.get(reference) else fail Refusal.not_pinned(reference)
}
