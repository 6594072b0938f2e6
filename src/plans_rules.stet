// The terms in which a plan's claims are written. None of this runs.
part of plans

// Whether an action reads the generations that its step first read, and writes the next version of
// just those that the step made.
pub spec fn Action.repeats_step(self, history: History) -> Bool {
  history.steps.get(@step) is some(step)
    and @inputs.size == step.runs[0].inputs.size
    and (every at, input in step.runs[0].inputs { @inputs[at].generation == input.generation })
    and (every file in @outputs {
      history.makers.get(file.generation) == @step and file.version == step.runs.size + 1
    })
    and every generation, maker in history.makers {
      if maker == @step {
        @outputs.has(FileName { generation, version: step.runs.size + 1 })
      }
    }
}

pub spec fn Plan.names(self, file: FileName) -> Bool {
  any action in @actions { action.names(file) }
}

pub spec fn Plan.reads(self, file: FileName) -> Bool {
  any action in @actions { action.inputs.has(file) }
}

pub spec fn Plan.runs(self, step: Int) -> Bool {
  any action in @actions { action.step == step }
}

pub spec fn Action.names(self, file: FileName) -> Bool { @inputs.has(file) or @outputs.has(file) }

// Whether two plans run the same steps, and read the same files.
pub spec fn Plan.has_same_work(self, other: Plan) -> Bool {
  (every step: Int { @runs(step) == other.runs(step) })
    and every file: FileName { @reads(file) == other.reads(file) }
}

// Whether the plan for a history reads a file, when these files are stored.
pub spec fn is_read(file: FileName, history: History, stored: Map<FileName, Content>) -> Bool {
  opaque

  if make(history, stored) returns plan { plan.reads(file) }
}

// Whether the plan is what it would be if all that was stored before were still there too.
pub spec fn is_as_if_kept(
  history: History,
  before: Map<FileName, Content>,
  stored: Map<FileName, Content>,
) -> Bool {
  opaque

  every both: Map<FileName, Content> {
    if (every file: FileName { both.has(file) == (before.has(file) or stored.has(file)) })
        and make(history, both) returns best
        and make(history, stored) returns plan {
      plan.has_same_work(best)
    }
  }
}

// Whether a file will be the latest version of its generation once the plan is carried out.
pub spec fn Plan.leaves_latest(self, file: FileName, history: History) -> Bool {
  history.makers.get(file.generation) is some(maker)
    and file.version
      == history.steps[maker].runs.size
        + if @actions.any(action => action.step == maker) { 1 } else { 0 }
}

// Whether an action reads the new version of just those generations whose makers are to run.
spec fn Action.fits_verdicts(self, history: History, verdicts: [Verdict]) -> Bool {
  @repeats_step(history) and every file in @inputs {
    history.makers.get(file.generation) is some(maker)
      and file.version
        == history.steps[maker].runs.size + if verdicts.get(maker) == :run { 1 } else { 0 }
  }
}

// What a plan is made from.
spec data Situation { history: History, stored: Map<FileName, Content>, tainted: Set<FileName> }

spec fn Situation.differs_only_in_files(self, other: Situation) -> Bool {
  identical(@history, other.history) and identical(@tainted, other.tainted)
}

// Whether a step's latest run read or made a tainted file.
spec fn Situation.is_tainted(self, id: Int) -> Bool {
  @history.steps.get(id) is some(step) and touches(step.runs[step.runs.size - 1], @tainted)
}

spec fn touches(run: Run, files: Set<FileName>) -> Bool {
  (any input in run.inputs { files.has(input) })
    or (any output in run.outputs { files.has(output) })
}

// Whether a file is gone for good: it's the latest version, it isn't stored, and it came from
// outside the catalog by a step that nobody is asked to correct.
spec fn Situation.is_lost(self, file: FileName) -> Bool {
  not @stored.has(file)
    and @history.makers.get(file.generation) is some(maker)
    and file.version == @history.steps[maker].runs.size
    and @history.steps[maker].runs[0].inputs.is_empty()
    and not @is_tainted(maker)
}

// Whether the latest version of a generation is gone or tainted.
spec fn Situation.is_lacking(self, generation: Generation) -> Bool {
  @history.latest(generation) is some(file) and (not @stored.has(file) or @tainted.has(file))
}

spec fn Situation.lacks_output_of(self, id: Int, maker: Int) -> Bool {
  @history.steps.get(id) is some(step) and any input in step.runs[0].inputs {
    @history.makers.get(input.generation) == maker and @is_lacking(input.generation)
  }
}

// Whether a chain of generations that are gone or tainted leads from a step back to a file.
spec fn Situation.waits_for(self, id: Int, missing: FileName) -> Bool {
  decreases id

  0 <= id < @history.steps.size and any input in @history.steps[id].runs[0].inputs {
    @is_lacking(input.generation)
      and @history.makers.get(input.generation) is some(maker)
      and maker < id
      and (input.generation == missing.generation or @waits_for(maker, missing))
  }
}

spec fn Situation.is_stuck(self, id: Int) -> Bool {
  any missing: FileName { @is_lost(missing) and @waits_for(id, missing) }
}

// Whether a file is the latest version and is gone, and its step is sound but can't recreate it.
spec fn Situation.is_out_of_reach(self, file: FileName) -> Bool {
  not @stored.has(file)
    and @history.latest(file.generation) == file
    and @history.makers.get(file.generation) is some(maker)
    and not @is_tainted(maker)
    and (@is_lost(file) or @is_stuck(maker))
}

// Whether a file is one to ask for, on behalf of a tainted step.
spec fn Situation.is_to_fetch(self, id: Int, file: FileName, fetch: Fetch) -> Bool {
  @is_tainted(id) and match fetch {
    :nearest => @is_out_of_reach(file)
      and any input in @history.steps[id].runs[0].inputs { input.generation == file.generation }
    :sources => @is_lost(file) and @waits_for(id, file)
  }
}

spec fn Situation.is_missing(self, file: FileName, fetch: Fetch) -> Bool {
  any id in 0..@history.steps.size { @is_to_fetch(id, file, fetch) }
}

// Whether the planner is told the truth about each step.
spec fn Situation.is_told_by(self, nodes: [Node]) -> Bool {
  nodes.size == @history.steps.size and every id, node in nodes {
    inputs = @history.steps[id].runs[0].inputs
    node.is_tainted == @is_tainted(id)
      and node.needs.size == inputs.size
      and every at, need in node.needs {
        @history.latest(inputs[at].generation) == need.file
          and @history.makers.get(inputs[at].generation) == need.maker
          and need.is_ready == (@stored.has(need.file) and not @tainted.has(need.file))
      }
  }
}
