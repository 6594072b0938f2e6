// Which step made each file, and from what. This outlives the files themselves.
import bytes { Bytes }
import ./names { FileName, Generation, Name }

// A position in `History.steps`.
pub type StepId = Size

pub data Run {
  job: Name?,  // none for a file that was put
  inputs: List<FileName>,
  outputs: List<FileName>,
}

// A file that was put counts as a step that read nothing. Run n makes version n of the outputs.
pub data Step { label: Text, runs: List<Run> } where runs.size > 0

pub type History {
  pub readonly steps: List<Step> = [],  // in the order in which they were first sealed
  pub readonly makers: Map<Generation, StepId> = Map(),
  pub readonly bad: Set<FileName> = Set(),  // the files that operators have marked
}
  claim every _, maker in @makers { maker < @steps.size }

  // A step only reads what earlier steps made, and no two steps make the same generation.
  // allow(slow-guard): the loops are nested, but look at each input and output once.
  claim every id, step in @steps {
    every run in step.runs { fits(run, id, @makers) }
  }

  // Run n makes version n, of each of its step's generations.
  // allow(slow-guard): the loops are nested, but look at each output once.
  claim every step in @steps {
    every at, run in step.runs { run.outputs.all(file => file.version - 1 == at) }
  }

  // allow(slow-guard): it only searches the outputs of one run.
  claim every generation, maker in @makers {
    every run in @steps[maker].runs { run.makes(generation) }
  }

pub fn Run.makes(self, generation: Generation) -> Bool {
  @outputs.any(file => file.generation == generation)
}

fn fits(run: Run, step: Int, makers: Map<Generation, StepId>) -> Bool {
  run.inputs.all(file => makers.get(file.generation) is some(maker) and maker < step)
    and run.outputs.all(file => makers.get(file.generation) is some(maker) and maker == step)
}

// Whether every run and every bad mark of an earlier history is still here, and unchanged.
pub spec fn History.extends(self, earlier: History) -> Bool {
  earlier.steps.size <= @steps.size
    and (every id, step in earlier.steps {
      @steps[id].label == step.label and step.runs.is_prefix_of(@steps[id].runs)
    })
    and (every generation, maker in earlier.makers { @makers.get(generation) == maker })
    and (every file in earlier.bad { @bad.has(file) })
}

// Whether the steps are those of an earlier history, and then a new one with just this run.
pub spec fn History.adds_step(self, earlier: History, run: Run) -> Bool {
  @steps.size == earlier.steps.size + 1
    and earlier.steps.is_prefix_of(@steps)
    and @steps[earlier.steps.size].runs == [run]
}

// Whether the steps are those of an earlier history, except that one of them has this run too.
pub spec fn History.adds_rerun(self, earlier: History, rerun: StepId, run: Run) -> Bool {
  @steps.size == earlier.steps.size and rerun < @steps.size and every id, step in earlier.steps {
    @steps[id].runs == if id == rerun { step.runs + [run] } else { step.runs }
  }
}

pub spec fn History.records(self, earlier: History, repeated: StepId?, run: Run) -> Bool {
  if repeated is some(step) { @adds_rerun(earlier, step, run) } else { @adds_step(earlier, run) }
}

// Whether just these files have been sealed since an earlier history, each as the next version of
// its generation.
pub spec fn History.seals(self, earlier: History, files: [FileName]) -> Bool {
  (every file in files {
    @latest(file.generation) == file and file.version == earlier.version_count(file.generation) + 1
  })
    and every generation: Generation {
      @latest(generation) == earlier.latest(generation)
        or (any file in files { file.generation == generation })
    }
}

pub spec fn History.version_count(self, generation: Generation) -> Int {
  if @makers.get(generation) is some(maker) { @steps[maker].runs.size } else { 0 }
}

pub History is Bytes

pub fn History.new() -> History { History {} }

// Returns the latest version of a generation, or none if it was never sealed.
pub fn History.latest(self, generation: Generation) -> FileName? {
  maker = try @makers.get(generation)
  FileName { generation, version: @steps[maker].runs.size }
}

// Returns each version of a generation that was sealed, oldest first.
pub fn History.versions(self, generation: Generation) -> List<FileName> {
  claim every file: FileName {
    result.has(file) == (file.generation == generation and @was_sealed(file))
  }

  count = @latest(generation)?.version else 0
  List.filled_by(count, at => FileName { generation, version: at + 1 })
}

pub fn History.was_sealed(self, file: FileName) -> Bool {
  // A file counts as sealed just if a recorded run made it.
  claim result == any step in @steps {
    any run in step.runs { run.outputs.has(file) }
  }

  prove if @makers.get(file.generation) is some(maker) and file.version <= @steps[maker].runs.size {
    @steps[maker].runs[file.version - 1].outputs.has(file)
  }

  @latest(file.generation) is some(latest) and file.version <= latest.version
}

// Returns the step that made a file, and the run in which it did.
pub fn History.origin(self, file: FileName) -> (read Step, read Run) {
  step = @steps[@makers[file.generation]]
  (step, step.runs[file.version - 1])
}

pub fn History.add_step(edit self, label: Str, take run: Run) {
  require run.inputs.all(file => @makers.has(file.generation))
  require run.outputs.all(file => not @makers.has(file.generation) and file.version == 1)
  claim @extends(old self) and @adds_step(old self, run) and identical(@bad, old @bad)
  claim @seals(old self, run.outputs)

  for at, output in run.outputs {
    invariant identical(@steps, old @steps) and identical(@bad, old @bad)
    invariant every generation, maker in old @makers { @makers.get(generation) == maker }
    invariant every _, maker in @makers { maker <= @steps.size }
    invariant every done in run.outputs[..at] { @makers.get(done.generation) == @steps.size }
    invariant every generation, maker in @makers {
      (old @makers).get(generation) == maker or (maker == @steps.size and run.makes(generation))
    }

    @makers[output.generation] = @steps.size
  }

  @steps.push(Step { label, runs: [run] })
}

pub fn History.add_rerun(edit self, step: StepId, take run: Run) {
  require step < @steps.size and fits(run, step, @makers)
  require run.outputs.all(file => file.version - 1 == @steps[step].runs.size)
  require @steps[step].runs[0].outputs.all(file => run.makes(file.generation))
  claim @extends(old self) and @adds_rerun(old self, step, run) and identical(@bad, old @bad)
  claim @seals(old self, run.outputs)

  @steps[step].runs.push(run)
}

pub fn History.mark_bad(edit self, files: [FileName]) { @bad.extend(files) }

// Returns the bad files, and everything that was derived from them.
pub fn History.tainted(self) -> Set<FileName> {
  claim every file in @bad { result.has(file) }
  claim every step in @steps {
    every run in step.runs { is_followed(run, result) }
  }

  claim every file in result { @bad.has(file) or @is_made_from(file, result) }

  @spread(@bad)
}

// Returns the sources, and every file that was derived from one, however indirectly. One pass is
// enough, since a step only reads what earlier steps made.
pub fn History.spread(self, sources: Set<FileName>) -> Set<FileName> {
  claim every file in sources { result.has(file) }

  // Whatever was made from a file in the result is in it too.
  claim every step in @steps {
    every run in step.runs { is_followed(run, result) }
  }

  // Nothing else is.
  claim every file in result { sources.has(file) or @is_made_from(file, result) }

  var reached = copy sources
  for step in @steps {
    for run in step.runs {
      if run.inputs.any(input => reached.has(input)) { reached.extend(run.outputs) }
    }
  }

  reached
}

spec fn is_followed(run: Run, files: Set<FileName>) -> Bool {
  every input in run.inputs {
    if files.has(input) {
      every output in run.outputs { files.has(output) }
    }
  }
}

spec fn History.is_made_from(self, file: FileName, files: Set<FileName>) -> Bool {
  any step in @steps {
    any run in step.runs {
      run.outputs.has(file) and any input in run.inputs { files.has(input) }
    }
  }
}
