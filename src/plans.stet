// A rerun plan: the planner's verdicts on a history, with the files that each step is to use.
import ./history { History, Run, Step, StepId }
import ./names { Content, FileName }
import ./planner { Need, Node, Verdict }

pub type Kind =
  | supply    // provide a correction for bad data that came from outside
  | rerun     // run a tainted step again
  | recreate  // run a sound step again, because its output is needed and has rolled off

pub data Action { step: StepId, kind: Kind, inputs: List<FileName>, outputs: List<FileName> }

// A tainted step that can't be rerun.
pub data Blocked { step: StepId, missing: FileName }

pub data Plan { actions: List<Action> = [], blocked: List<Blocked> = [] }

pub fn make(history: History, stored: Map<FileName, Content>) -> Plan {
  // Every tainted step is in the plan, to be run or with a missing file.
  claim every id, step in history.steps {
    if touches(step.runs[step.runs.size - 1], history.tainted()) {
      result.actions.any(action => action.step == id)
        or result.blocked.any(entry => entry.step == id)
    }
  }

  // Each generation that a step needs is stored and sound, or an earlier step in the plan makes it.
  claim every action in result.actions {
    every input in history.steps[action.step].runs[0].inputs {
      (history.latest(input.generation) is some(file)
          and stored.has(file)
          and not history.tainted().has(file))
        or result.actions.any(
          earlier => earlier.step < action.step
            and history.makers.get(input.generation) == earlier.step
        )
    }
  }

  // Steps run in the order in which they first did, and none runs twice.
  claim every at in 1..result.actions.size { result.actions[at - 1].step < result.actions[at].step }

  tainted = history.tainted()
  nodes = history.steps.map(step => node_for(step, history, stored, tainted))
  verdicts = planner.decide(nodes)
  var plan = Plan {}
  for step, verdict in verdicts {
    invariant every id in 0..step {
      verdicts[id] is :leave
        or plan.actions.any(action => action.step == id)
        or plan.blocked.any(entry => entry.step == id)
    }

    invariant every id in 0..step {
      if verdicts[id] is :run { plan.actions.any(action => action.step == id) }
    }

    invariant every action in plan.actions { action.step < step and verdicts[action.step] is :run }
    invariant every at in 1..plan.actions.size { plan.actions[at - 1].step < plan.actions[at].step }

    match verdict {
      :leave => {}
      :run => plan.actions.push(action_for(step, history, nodes[step], verdicts))
      :blocked(missing) => plan.blocked.push(Blocked { step, missing })
    }
  }

  plan
}

spec fn touches(run: Run, files: Set<FileName>) -> Bool {
  (any input in run.inputs { files.has(input) })
    or (any output in run.outputs { files.has(output) })
}

// A step is judged by its latest run. It needs the generations that its first run read.
fn node_for(
  step: Step,
  history: History,
  stored: Map<FileName, Content>,
  tainted: Set<FileName>,
) -> Node {
  run = step.runs[step.runs.size - 1]
  is_tainted =
    run.inputs.any(file => tainted.has(file)) or run.outputs.any(file => tainted.has(file))
  needs = step.runs[0].inputs.map(input => {
    file = history.latest(input.generation) else panic("a step only reads sealed files")
    Need {
      file,
      maker: history.makers[file.generation],
      is_ready: stored.has(file) and not tainted.has(file),
    }
  })

  Node { is_tainted, needs }
}

fn action_for(step: StepId, history: History, node: Node, verdicts: [Verdict]) -> Action {
  runs = history.steps[step].runs
  Action {
    step,
    kind: if node.needs.is_empty() {
      :supply
    } else if node.is_tainted {
      :rerun
    } else {
      :recreate
    },
    inputs: node.needs.map(need => if verdicts[need.maker] == :run {
      next_version(need.file)
    } else {
      need.file
    }),
    outputs: runs[runs.size - 1].outputs.map(file => next_version(file)),
  }
}

fn next_version(file: FileName) -> FileName { FileName { ..file, version: file.version + 1 } }
