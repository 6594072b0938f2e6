// One job: the names that were fixed for it, and how far it has got.
import ./names { Content, FileName, Reference }

pub type State = running | finished | abandoned

// What a step has done since its job last started.
pub data Draft { inputs: Set<FileName> = Set(), outputs: Map<FileName, Content> = Map() }

pub data Job {
  state: State = :running,
  pins: Map<Reference, FileName>,  // what each name means to this job, for as long as it exists
  drafts: Map<Text, Draft> = Map(),  // the open steps
  sealed: Map<Text, List<FileName>> = Map(),  // the sealed steps, and their outputs
}

pub fn Job.needs(self, file: FileName) -> Bool {
  @state == :running and @pins.any((_, pinned) => pinned == file)
}

// Returns a step's draft, and opens the step if this is the first that it does.
pub fn Job.draft(edit self, step: Text) -> edit Draft { @drafts.get_or_insert(step, Draft {}) }

// Returns the open step that has written a file.
pub fn Job.writer_of(self, file: FileName) -> Text? {
  for step, draft in @drafts {
    if draft.outputs.has(file) { return step }
  }

  none
}

pub fn Job.mark_sealed(edit self, step: Text, take outputs: List<FileName>) {
  @drafts.swap_remove(step)
  @sealed[step] = outputs
}
