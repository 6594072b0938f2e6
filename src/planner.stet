// Decides which steps have to run again, given what each one needs.
import ./history { StepId }
import ./names { FileName }

pub data Need {
  file: FileName,
  maker: StepId,
  is_ready: Bool,  // it's stored, and isn't tainted
}

// A step. Each one comes after the makers of what it needs.
pub data Node { is_tainted: Bool, needs: List<Need> }

pub type Verdict = leave | run | blocked(missing: FileName)

// Returns a verdict for each step. The steps that are to run can do so in the order given.
pub fn decide(nodes: [Node]) -> List<Verdict> {
  obstacles = find_obstacles(nodes)
  wanted = find_wanted(nodes, obstacles)
  List.filled_by(nodes.size, id => verdict(wanted[id], obstacles[id]))
}

fn verdict(is_wanted: Bool, obstacle: FileName?) -> Verdict {
  if not is_wanted { return :leave }
  if obstacle is some(missing) { :blocked(missing) } else { :run }
}

// Returns, for each step, a missing file that would keep it from running.
fn find_obstacles(nodes: [Node]) -> List<FileName?> {
  var obstacles = List<FileName?>()
  for node in nodes { obstacles.push(first_obstacle(node.needs, nodes, obstacles)) }
  obstacles
}

fn first_obstacle(needs: [Need], nodes: [Node], obstacles: [FileName?]) -> FileName? {
  for need in needs {
    if need.is_ready { continue }

    // A step that needs nothing got its data from outside, so it can't make the same file again.
    // But if that data was bad, the operator is asked for a correction.
    maker = nodes[need.maker]
    if maker.needs.is_empty() and not maker.is_tainted { return need.file }
    if obstacles[need.maker] is some(missing) { return missing }
  }

  none
}

// Wants the tainted steps, and works back to the makers of what they lack. Nothing is recreated
// for a step that is blocked anyway.
fn find_wanted(nodes: [Node], obstacles: [FileName?]) -> List<Bool> {
  var wanted = nodes.map(node => node.is_tainted)
  for id in reverse 0..nodes.size {
    if not wanted[id] or obstacles[id] is not none { continue }
    for need in nodes[id].needs {
      if not need.is_ready { wanted[need.maker] = true }
    }
  }

  wanted
}
