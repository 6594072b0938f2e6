// A rerun plan: the planner's verdicts on a history, with the files that each step is to use.
import ./history { History, Step, StepId }
import ./names { Content, FileName }
import ./planner { Need, Node, Verdict }

pub type Kind =
  | supply    // provide a correction for bad data that came from outside
  | rerun     // run a tainted step again
  | recreate  // run a sound step again, because its output is needed and has rolled off

pub data Action { step: StepId, kind: Kind, inputs: List<FileName>, outputs: List<FileName> }

// A tainted step that can't be rerun.
pub data Blocked { step: StepId, missing: FileName }

pub data Plan { actions: List<Action> = [], blocked: List<Blocked> = [] }

pub fn make(history: History, stored: Map<FileName, Content>) -> Plan {
  tainted = history.tainted()
  nodes = history.steps.map(step => node_for(step, history, stored, tainted))
  verdicts = planner.decide(nodes)
  var plan = Plan {}
  for step, verdict in verdicts {
    match verdict {
      :leave => {}
      :run => plan.actions.push(action_for(step, history, nodes[step], verdicts))
      :blocked(missing) => plan.blocked.push(Blocked { step, missing })
    }
  }

  plan
}

// A step is judged by its latest run. It needs the generations that its first run read.
fn node_for(
  step: Step,
  history: History,
  stored: Map<FileName, Content>,
  tainted: Set<FileName>,
) -> Node {
  run = step.runs[step.runs.size - 1]
  is_tainted =
    run.inputs.any(file => tainted.has(file)) or run.outputs.any(file => tainted.has(file))
  needs = step.runs[0].inputs.map(input => {
    file = history.latest(input.generation) else panic("a step only reads sealed files")
    Need {
      file,
      maker: history.makers[file.generation],
      is_ready: stored.has(file) and not tainted.has(file),
    }
  })

  Node { is_tainted, needs }
}

fn action_for(step: StepId, history: History, node: Node, verdicts: [Verdict]) -> Action {
  runs = history.steps[step].runs
  Action {
    step,
    kind: if node.needs.is_empty() {
      :supply
    } else if node.is_tainted {
      :rerun
    } else {
      :recreate
    },
    inputs: node.needs.map(need => if verdicts[need.maker] == :run {
      next_version(need.file)
    } else {
      need.file
    }),
    outputs: runs[runs.size - 1].outputs.map(file => next_version(file)),
  }
}

fn next_version(file: FileName) -> FileName { FileName { ..file, version: file.version + 1 } }
