// A rerun plan: the planner's verdicts on a history, with the files that each step is to use.
// plans_rules has the terms of its claims, and each part in proofs/ has one argument about them.
part plans_rules, proofs/plans_obstacles, proofs/plans_roll_off, proofs/plans_unblocking

import ./history { History, Run, Step, StepId }
import ./names { Content, FileName, Generation }
import ./planner { Fetch, Need, Node, Verdict }

pub type Kind =
  | supply    // provide a correction for bad data that came from outside
  | rerun     // run a tainted step again
  | recreate  // run a sound step again, because its output is needed and has rolled off

pub data Action { step: StepId, kind: Kind, inputs: List<FileName>, outputs: List<FileName> }

// A tainted step that can't be rerun.
pub data Blocked { step: StepId, missing: FileName }

pub data Plan { actions: List<Action> = [], blocked: List<Blocked> = [] }

// Returns each file that an action reads or writes, in the order of the actions.
pub fn Plan.files(self) -> List<FileName> {
  claim every file: FileName { result.has(file) == @names(file) }

  @actions.flat_map(action => action.inputs + action.outputs)
}

// Returns each file that an action reads.
pub fn Plan.inputs(self) -> Set<FileName> {
  claim every file: FileName { result.has(file) == @reads(file) }

  Set.of(@actions.flat_map(action => action.inputs))
}

pub fn make(history: History, stored: Map<FileName, Content>) -> Plan {
  spec now = Situation { history, stored, tainted: history.tainted() }
  claim history.tainted() returns _  // A lemma about two plans needs this, to use the rest.

  // Every tainted step is in the plan, to be run or with a missing file.
  claim every id in 0..history.steps.size {
    if now.is_tainted(id) {
      result.actions.any(action => action.step == id)
        or result.blocked.any(entry => entry.step == id)
    }
  }

  // Each generation that a step needs is stored and sound, or an earlier step in the plan makes it.
  claim every action in result.actions {
    every input in history.steps[action.step].runs[0].inputs {
      (history.latest(input.generation) is some(file)
          and stored.has(file)
          and not now.tainted.has(file))
        or result.actions.any(
          earlier => earlier.step < action.step
            and history.makers.get(input.generation) == earlier.step
        )
    }
  }

  // Steps run in the order in which they first did, and none runs twice.
  claim every at in 1..result.actions.size { result.actions[at - 1].step < result.actions[at].step }

  // A step reads the generations that it first read, and makes the next version of its own.
  claim every action in result.actions { action.repeats_step(history) }

  // The very file that a step reads is stored and sound, or is written earlier in the plan.
  claim every action in result.actions {
    every input in action.inputs {
      (stored.has(input) and not now.tainted.has(input)) or any earlier in result.actions {
        earlier.step < action.step and earlier.outputs.has(input)
      }
    }
  }

  // It's the version that will be the latest when the plan is done, so no step uses a stale one.
  claim every action in result.actions {
    every input in action.inputs { result.leaves_latest(input, history) }
  }

  // A step is blocked only if it's tainted, and only by a lost file that really stands in its way.
  claim every entry in result.blocked {
    now.is_tainted(entry.step)
      and now.is_lost(entry.missing)
      and now.waits_for(entry.step, entry.missing)
  }

  // No step is both to run and blocked.
  claim every entry in result.blocked {
    not result.actions.any(action => action.step == entry.step)
  }

  // Only a tainted step is rerun or supplied, and only one that read nothing is supplied.
  claim every action in result.actions {
    (action.kind == :supply) == action.inputs.is_empty()
      and (action.kind != :recreate) == now.is_tainted(action.step)
  }

  // A sound step runs only to make something that a later one lacks.
  claim every action in result.actions {
    if action.kind == :recreate {
      any later in result.actions { now.lacks_output_of(later.step, action.step) }
    }
  }

  tainted = history.tainted()

  // Every roll-off asks for the plan, and on most nights there's nothing to rerun.
  if not history.steps.any(step => is_tainted(step, tainted)) { return Plan {} }

  nodes = history.steps.map(step => node_for(step, history, stored, tainted))
  verdicts = planner.decide(nodes)
  prove now.is_told_by(nodes)
  prove every id in 0..nodes.size {
    if verdicts[id] is :blocked(missing) { now.is_lost(missing) and now.waits_for(id, missing) }
  } by {
    if verdicts[id] is :blocked(missing) { obstacle_is_real(now, nodes, id, missing) }
  }

  var plan = Plan {}
  for step, verdict in verdicts {
    invariant every id in 0..step {
      verdicts[id] is :leave
        or plan.actions.any(action => action.step == id)
        or plan.blocked.any(entry => entry.step == id)
    }

    invariant every id in 0..step {
      if verdicts[id] is :run { plan.actions.any(action => action.step == id) }
    }

    invariant every action in plan.actions { action.step < step and verdicts[action.step] is :run }
    invariant every at in 1..plan.actions.size { plan.actions[at - 1].step < plan.actions[at].step }
    invariant every action in plan.actions { action.fits_verdicts(history, verdicts) }
    invariant every action in plan.actions {
      (action.kind == :supply) == action.inputs.is_empty()
        and (action.kind != :recreate) == nodes[action.step].is_tainted
    }

    invariant every entry in plan.blocked {
      entry.step < step and verdicts[entry.step] == :blocked(entry.missing)
    }

    match verdict {
      :leave => {}
      :run => plan.actions.push(action_for(step, history, nodes[step], verdicts))
      :blocked(missing) => plan.blocked.push(Blocked { step, missing })
    }
  }

  prove every action in plan.actions {
    every input in action.inputs {
      history.makers.get(input.generation) is some(maker)
        and maker < action.step
        and (verdicts[maker] is :run or (stored.has(input) and not tainted.has(input)))
    }
  }

  prove every action in plan.actions {
    every input in action.inputs {
      every earlier in plan.actions {
        if history.makers.get(input.generation) == earlier.step { earlier.outputs.has(input) }
      }
    }
  }

  plan
}

// Returns files that would unblock the plan.
pub fn missing(history: History, stored: Map<FileName, Content>, fetch: Fetch) -> Set<FileName> {
  spec now = Situation { history, stored, tainted: history.tainted() }
  claim history.tainted() returns _
  claim every file: FileName { result.has(file) == now.is_missing(file, fetch) }

  tainted = history.tainted()
  nodes = history.steps.map(step => node_for(step, history, stored, tainted))
  prove now.is_told_by(nodes)
  prove every id in 0..nodes.size {
    every file: FileName {
      planner.is_to_fetch(nodes, id, file, fetch) == now.is_to_fetch(id, file, fetch)
    }
  } by {
    fetches_agree(now, nodes, id, fetch)
  }

  planner.missing(nodes, fetch)
}

// A step is judged by its latest run.
fn is_tainted(step: Step, tainted: Set<FileName>) -> Bool {
  run = step.runs[step.runs.size - 1]
  run.inputs.any(file => tainted.has(file)) or run.outputs.any(file => tainted.has(file))
}

// A step needs the generations that its first run read.
fn node_for(
  step: Step,
  history: History,
  stored: Map<FileName, Content>,
  tainted: Set<FileName>,
) -> Node {
  needs = step.runs[0].inputs.map(input => {
    file = history.latest(input.generation) else panic("a step only reads sealed files")
    Need {
      file,
      maker: history.makers[file.generation],
      is_ready: stored.has(file) and not tainted.has(file),
    }
  })

  Node { is_tainted: is_tainted(step, tainted), needs }
}

fn action_for(step: StepId, history: History, node: Node, verdicts: [Verdict]) -> Action {
  runs = history.steps[step].runs
  Action {
    step,
    kind: if node.needs.is_empty() {
      :supply
    } else if node.is_tainted {
      :rerun
    } else {
      :recreate
    },
    inputs: node.needs.map(need => if verdicts[need.maker] == :run {
      next_version(need.file)
    } else {
      need.file
    }),
    outputs: runs[runs.size - 1].outputs.map(file => next_version(file)),
  }
}

fn next_version(file: FileName) -> FileName { FileName { ..file, version: file.version + 1 } }
