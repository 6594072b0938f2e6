// Which step made each file, and from what. This outlives the files themselves.
import bytes { Bytes }
import ./names { FileName, Generation, Name }

// A position in `History.steps`.
pub type StepId = Size

pub data Run {
  job: Name?,  // none for a file that was put
  inputs: List<FileName>,
  outputs: List<FileName>,
}

// A file that was put counts as a step that read nothing. Run n makes version n of the outputs.
pub data Step { label: Text, runs: List<Run> } where runs.size > 0

pub type History {
  pub readonly steps: List<Step> = [],  // in the order in which they were first sealed
  pub readonly makers: Map<Generation, StepId> = Map(),
  pub readonly bad: Set<FileName> = Set(),  // the files that operators have marked
}

pub History is Bytes

pub fn History.new() -> History { History {} }

// Returns the latest version of a generation, or none if it was never sealed.
pub fn History.latest(self, generation: Generation) -> FileName? {
  maker = try @makers.get(generation)
  FileName { generation, version: @steps[maker].runs.size }
}

pub fn History.was_sealed(self, file: FileName) -> Bool {
  @latest(file.generation) is some(latest) and file.version <= latest.version
}

// Returns the step that made a file, and the run in which it did.
pub fn History.origin(self, file: FileName) -> (read Step, read Run) {
  step = @steps[@makers[file.generation]]
  (step, step.runs[file.version - 1])
}

pub fn History.add_step(edit self, label: Str, take run: Run) {
  for output in run.outputs { @makers[output.generation] = @steps.size }
  @steps.push(Step { label, runs: [run] })
}

pub fn History.add_rerun(edit self, step: StepId, take run: Run) { @steps[step].runs.push(run) }

pub fn History.mark_bad(edit self, file: FileName) { @bad.add(file) }

// Returns the bad files, and everything that was derived from them.
pub fn History.tainted(self) -> Set<FileName> { @spread(@bad) }

// Returns the sources, and every file that was derived from one, however indirectly. One pass is
// enough, since a step only reads what earlier steps made.
pub fn History.spread(self, sources: Set<FileName>) -> Set<FileName> {
  var reached = copy sources
  for step in @steps {
    for run in step.runs {
      if run.inputs.any(input => reached.has(input)) { reached.extend(run.outputs) }
    }
  }

  reached
}
