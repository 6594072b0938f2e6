// One job: the names that were fixed for it, and how far it has got.
import bytes { Bytes }
import ./history { History }
import ./names { Content, FileName, Reference }
import ./plans { Action }

pub type State = running | finished | abandoned

// What an open step has done: all that its seal would record.
pub data Draft { inputs: Set<FileName> = Set(), outputs: Map<FileName, Content> = Map() }

pub spec fn Draft.adds_inputs(self, before: Draft, added: [FileName]) -> Bool {
  every file: FileName {
    @inputs.has(file) == (added.has(file) or before.inputs.has(file))
      and @outputs.get(file) == before.outputs.get(file)
  }
}

pub spec fn Draft.adds_output(self, before: Draft, added: FileName, content: Content) -> Bool {
  @outputs.get(added) == content and every file: FileName {
    @inputs.has(file) == before.inputs.has(file)
      and (file == added or @outputs.get(file) == before.outputs.get(file))
  }
}

pub spec fn Draft.completes(self, action: Action) -> Bool {
  (every file in action.inputs { @inputs.has(file) })
    and every file in action.outputs { @outputs.has(file) }
}

pub data Job {
  state: State = :running,
  pins: Map<Reference, List<FileName>>,  // what each name means, for as long as this job exists
  drafts: Map<Text, Draft> = Map(),  // the open steps
  sealed: Map<Text, List<FileName>> = Map(),  // the sealed steps, and their outputs
  planned: Map<Text, Action> = Map(),  // the steps of a rerun job, in order

  // What each step had read when a restart closed it. That goes into its draft if it opens again.
  earlier_reads: Map<Text, Set<FileName>> = Map(),
}

pub Job is Bytes {
  version = 2

  fn upgrade(take old: JobV1) -> Job {
    Job {
      state: old.state,
      pins: as_lists(old.pins),
      drafts: old.drafts,
      sealed: old.sealed,
      planned: old.planned,
      earlier_reads: old.earlier_reads,
    }
  }
}

// A job as it was saved when each name meant one file.
data JobV1 {
  state: State = :running,
  pins: Map<Reference, FileName>,
  drafts: Map<Text, Draft> = Map(),
  sealed: Map<Text, List<FileName>> = Map(),
  planned: Map<Text, Action> = Map(),
  earlier_reads: Map<Text, Set<FileName>> = Map(),
}

pub JobV1 is Bytes

fn as_lists(pins: Map<Reference, FileName>) -> Map<Reference, List<FileName>> {
  var lists = Map<Reference, List<FileName>>()
  for reference, file in pins { lists[reference] = [file] }
  lists
}

pub fn Job.is_rerun(self) -> Bool { not @planned.is_empty() }

pub spec fn Job.is_running_rerun(self) -> Bool { @state == :running and not @planned.is_empty() }

pub spec fn Job.is_to_write(self, file: FileName, history: History) -> Bool {
  history.makers.get(file.generation) is some(maker)
    and history.steps.get(maker) is some(step)
    and @planned.get(step.label) is some(action)
    and action.outputs.has(file)
}

pub spec fn Job.is_on_course(self, history: History) -> Bool {
  every label, action in @planned {
    history.steps.get(action.step) is some(step)
      and step.label == label
      and (@sealed.has(label) or every file in action.outputs {
        history.makers.get(file.generation) == action.step and file.version - 1 == step.runs.size
      })
  }
}

pub spec fn Job.has_written(self, file: FileName, content: Content) -> Bool {
  any _, draft in @drafts { draft.outputs.get(file) == content }
}

pub spec fn Job.has_pinned(self, file: FileName) -> Bool {
  any _, files in @pins { files.has(file) }
}

// Each load asks this of every file that an open step has read, which may be a whole group. A
// rerun pins by number, and the files of `@all` are in order, so the full search isn't reached.
spec fn Job.finds_pinned(self, file: FileName) -> Bool {
  claim result == @has_pinned(file)

  if @pins_by_number(file) { return true }
  number = file.generation.number
  is_found = any _, files in @pins {
    files.get(files.partition_point(other => other.generation.number < number)) == file
  }

  is_found or @has_pinned(file)
}

// A file comes once for each name that means it.
pub fn Job.pinned_files(self) -> List<FileName> {
  claim every file: FileName { result.has(file) == @has_pinned(file) }

  @pins.values().flat_map(files => files)
}

pub spec fn Job.pins_plan(self) -> Bool {
  every _, action in @planned { @pins_action(action) }
}

pub spec fn Job.pins_action(self, action: Action) -> Bool {
  (every file in action.inputs { @pins_by_number(file) })
    and (every file in action.outputs { @pins_by_number(file) })
}

pub spec fn Job.pins_by_number(self, file: FileName) -> Bool {
  @pins.get(file.generation.reference()) is some([pinned]) and pinned == file
}

pub spec fn Job.pins_drafts(self) -> Bool {
  every _, draft in @drafts {
    (every file in draft.inputs { @finds_pinned(file) })
      and (every file, _ in draft.outputs { @has_pinned(file) })
  }
}

pub spec fn Job.pins_earlier_reads(self) -> Bool {
  every _, files in @earlier_reads {
    every file in files { @finds_pinned(file) }
  }
}

// The draft that a step has, or would open with.
pub spec fn Job.work_of(self, step: Text) -> Draft {
  @drafts.get(step) else Draft { inputs: @earlier_reads.get(step) else Set() }
}

// Returns a step's draft, and opens the step if it isn't open.
pub fn Job.draft(edit self, step: Text) -> edit Draft {
  inputs = @earlier_reads.swap_remove(step) else Set()
  @drafts.get_or_insert(step, Draft { inputs })
}

// Closes the open steps, and discards their writes. Their reads are kept, since the earlier try may
// still be running, and may yet write what it made from them. A rerun's step can't be sealed until
// it has read all its inputs again, so it needs none of that.
pub fn Job.restart(edit self) {
  claim identical(self, Job { ..old self, drafts: @drafts, earlier_reads: @earlier_reads })
  claim @drafts.is_empty()
  claim @is_rerun() or every step: Text, file: FileName {
    @work_of(step).inputs.has(file) == (old self).work_of(step).inputs.has(file)
  }

  claim every step: Text {
    identical(
      @earlier_reads.get(step),
      if not @is_rerun() and (old @drafts).get(step) is some(draft) {
        some(draft.inputs)
      } else {
        (old @earlier_reads).get(step)
      },
    )
  }

  if not @is_rerun() {
    for step, draft in @drafts { @earlier_reads[step] = draft.inputs }
  }

  @drafts.clear()
}

// Returns the step that is planned to write a file, or the open step that has.
pub fn Job.writer_of(self, file: FileName) -> Text? {
  for step, action in @planned {
    if action.outputs.has(file) { return step }
  }

  for step, draft in @drafts {
    if draft.outputs.has(file) { return step }
  }

  none
}

// Returns what the open steps have written.
pub fn Job.unsealed_outputs(self) -> List<(FileName, Content)> {
  claim every entry: (FileName, Content) { result.has(entry) == @has_written(entry.0, entry.1) }

  var files = List<(FileName, Content)>()
  for _, draft in @drafts {
    invariant every entry in files { @has_written(entry.0, entry.1) }
    invariant every step, done in @drafts {
      _rest.has(step) or every file, content in done.outputs { files.has((file, content)) }
    }

    files.append(draft.outputs.map((file, content) => (copy file, content)))
  }

  files
}

// Returns a step that is open, or that is planned and hasn't begun.
pub fn Job.unsealed_step(self) -> Text? {
  @drafts.keys().first() else @planned.keys().first_where(step => not @sealed.has(step))
}

pub fn Job.mark_sealed(edit self, step: Text, take outputs: List<FileName>) {
  @drafts.swap_remove(step)
  @sealed[step] = outputs
}
