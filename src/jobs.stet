// One job: the names that were fixed for it, and how far it has got.
import ./names { FileName, Reference }

pub type State = running | finished | abandoned

pub data Job {
  state: State = :running,
  pins: Map<Reference, FileName>,  // what each name means to this job, for as long as it exists
}

pub fn Job.needs(self, file: FileName) -> Bool {
  @state == :running and @pins.any((_, pinned) => pinned == file)
}
