// Decides which steps have to run again, given what each one needs.
import ./history { StepId }
import ./names { FileName }

pub data Need {
  file: FileName,
  maker: StepId,
  is_ready: Bool,  // it's stored, and isn't tainted
}

// A step. Each one comes after the makers of what it needs.
pub data Node { is_tainted: Bool, needs: List<Need> }

pub type Verdict = leave | run | blocked(missing: FileName)

// Which files to ask for, to unblock a plan.
pub type Fetch = nearest | sources

pub spec fn is_in_order(nodes: [Node]) -> Bool {
  every id, node in nodes {
    every need in node.needs { need.maker < id }
  }
}

spec fn is_irreplaceable(maker: Node) -> Bool { maker.needs.size == 0 and not maker.is_tainted }

spec fn lacks_output_of(node: Node, maker: Int) -> Bool {
  any need in node.needs { not need.is_ready and need.maker == maker }
}

// Whether a chain of files that aren't ready leads from a step back to `missing`, which no step can
// make again.
pub spec fn depends_on_lost(nodes: [Node], id: Int, missing: FileName) -> Bool {
  decreases id

  0 <= id < nodes.size and any need in nodes[id].needs {
    not need.is_ready
      and need.maker < id
      and ((need.file == missing and is_irreplaceable(nodes[need.maker]))
        or depends_on_lost(nodes, need.maker, missing))
  }
}

// Whether something that is lost keeps a step from running.
pub spec fn is_stuck(nodes: [Node], id: Int) -> Bool {
  any missing: FileName { depends_on_lost(nodes, id, missing) }
}

// Whether a file is one to ask for, on behalf of a tainted step.
pub spec fn is_to_fetch(nodes: [Node], id: Int, file: FileName, fetch: Fetch) -> Bool {
  0 <= id < nodes.size and nodes[id].is_tainted and match fetch {
    :nearest => any need in nodes[id].needs { need.file == file and is_out_of_reach(nodes, need) }
    :sources => depends_on_lost(nodes, id, file)
  }
}

pub spec fn is_out_of_reach(nodes: [Node], need: Need) -> Bool {
  not need.is_ready
    and nodes.get(need.maker) is some(maker)
    and not maker.is_tainted
    and (is_irreplaceable(maker) or is_stuck(nodes, need.maker))
}

// Whether a step is clear to run, given which earlier ones are.
spec fn is_clear(needs: [Need], nodes: [Node], obstacles: [FileName?]) -> Bool {
  every need in needs {
    need.is_ready
      or (need.maker < min(nodes.size, obstacles.size)
        and obstacles[need.maker] is none
        and not is_irreplaceable(nodes[need.maker]))
  }
}

// Whether a step could make its files again, given all that it needs. One that needs nothing got
// its data from outside, so it can't. But if that data was bad, the operator is asked for a
// correction. The claims check this against `is_irreplaceable`, so keep the two apart.
fn can_remake(maker: Node) -> Bool { not maker.needs.is_empty() or maker.is_tainted }

// Returns a verdict for each step. The steps that are to run can do so in the order given.
pub fn decide(nodes: [Node]) -> List<Verdict> {
  proved require is_in_order(nodes)
  claim result.size == nodes.size

  // No tainted step is left out.
  claim every id, node in nodes {
    if node.is_tainted { result[id] is not :leave }
  }

  // All that a step needs is ready, or is made by an earlier step that can make it.
  claim every id, node in nodes {
    if result[id] is :run {
      every need in node.needs {
        need.is_ready or (result[need.maker] is :run and not is_irreplaceable(nodes[need.maker]))
      }
    }
  }

  // A step is blocked only if it's tainted, and only by a file that really stands in its way.
  claim every id, node in nodes {
    if result[id] is :blocked(missing) { node.is_tainted and depends_on_lost(nodes, id, missing) }
  }

  // A sound step runs only to make something for a later step that runs.
  claim every id, node in nodes {
    if result[id] is :run and not node.is_tainted {
      any later in id + 1..nodes.size {
        result[later] is :run and lacks_output_of(nodes[later], id)
      }
    }
  }

  obstacles = find_obstacles(nodes)
  wanted = find_wanted(nodes, obstacles)
  List.filled_by(nodes.size, id => verdict(wanted[id], obstacles[id]))
}

fn verdict(is_wanted: Bool, obstacle: FileName?) -> Verdict {
  if not is_wanted { return :leave }
  if obstacle is some(missing) { :blocked(missing) } else { :run }
}

// Returns, for each step, a missing file that would keep it from running.
fn find_obstacles(nodes: [Node]) -> List<FileName?> {
  proved require is_in_order(nodes)
  claim result.size == nodes.size
  claim every id in 0..nodes.size {
    if result[id] is none { is_clear(nodes[id].needs, nodes, result) }
  }

  claim every id in 0..nodes.size {
    if result[id] is some(missing) { depends_on_lost(nodes, id, missing) }
  }

  var obstacles = List<FileName?>()
  for id in 0..nodes.size {
    invariant obstacles.size == id

    obstacles.push(first_obstacle(nodes[id].needs, nodes, obstacles))
  }

  obstacles
}

fn first_obstacle(needs: [Need], nodes: [Node], obstacles: [FileName?]) -> FileName? {
  for need in needs {
    if need.is_ready { continue }
    if not can_remake(nodes[need.maker]) { return need.file }
    if obstacles[need.maker] is some(missing) { return missing }
  }

  none
}

// Wants the tainted steps, and works back to the makers of what they lack. Nothing is recreated
// for a step that is blocked anyway.
fn find_wanted(nodes: [Node], obstacles: [FileName?]) -> List<Bool> {
  proved require is_in_order(nodes) and obstacles.size == nodes.size
  claim result.size == nodes.size
  claim every id in 0..nodes.size {
    if nodes[id].is_tainted { result[id] }
  }

  claim every id in 0..nodes.size {
    if result[id] and obstacles[id] is none {
      every need in nodes[id].needs { need.is_ready or result[need.maker] }
    }
  }

  claim every id in 0..nodes.size {
    if result[id] and not nodes[id].is_tainted {
      any later in id + 1..nodes.size {
        result[later] and obstacles[later] is none and lacks_output_of(nodes[later], id)
      }
    }
  }

  var wanted = nodes.map(node => node.is_tainted)
  for id in reverse 0..nodes.size {
    invariant every other in 0..nodes.size {
      if nodes[other].is_tainted { wanted[other] }
    }

    if not wanted[id] or obstacles[id] is not none { continue }
    want_makers(nodes[id], edit wanted)
  }

  wanted
}

fn want_makers(node: Node, edit wanted: List<Bool>) {
  claim wanted.size == old wanted.size
  claim every id in 0..wanted.size {
    wanted[id] == ((old wanted)[id] or lacks_output_of(node, id))
  }

  for need in node.needs {
    if not need.is_ready { wanted[need.maker] = true }
  }
}

// Returns files that would leave no step blocked, if they were ready.
pub fn missing(nodes: [Node], fetch: Fetch) -> Set<FileName> {
  proved require is_in_order(nodes)
  claim every file: FileName {
    result.has(file) == any id in 0..nodes.size { is_to_fetch(nodes, id, file, fetch) }
  }

  match fetch {
    :nearest => nearest_missing(nodes)
    :sources => missing_sources(nodes)
  }
}

// Returns each file that a blocked step lacks, and whose maker is sound but can't make it again.
fn nearest_missing(nodes: [Node]) -> Set<FileName> {
  proved require is_in_order(nodes)
  claim every file: FileName {
    result.has(file) == any id in 0..nodes.size { is_to_fetch(nodes, id, file, :nearest) }
  }

  obstacles = find_obstacles(nodes)
  prove every id in 0..nodes.size { (obstacles[id] is not none) == is_stuck(nodes, id) } by {
    clear_is_not_stuck(nodes, obstacles, id)
  }

  var files = Set<FileName>()
  for id, node in nodes {
    invariant every file in files {
      any done in 0..id { is_to_fetch(nodes, done, file, :nearest) }
    }

    invariant every done in 0..id {
      every need in nodes[done].needs {
        if nodes[done].is_tainted and is_out_of_reach(nodes, need) { files.has(need.file) }
      }
    }

    if not node.is_tainted { continue }
    spec earlier = files
    for at, need in node.needs {
      invariant every file in files { earlier.has(file) or is_to_fetch(nodes, id, file, :nearest) }
      invariant every file in earlier { files.has(file) }
      invariant every done in node.needs[..at] {
        if is_out_of_reach(nodes, done) { files.has(done.file) }
      }

      maker = nodes[need.maker]
      if need.is_ready or maker.is_tainted { continue }
      if not can_remake(maker) or obstacles[need.maker] is not none { files.add(need.file) }
    }
  }

  files
}

proof fn clear_is_not_stuck(nodes: [Node], obstacles: [FileName?], id: Int) {
  require obstacles.size == nodes.size, 0 <= id < nodes.size
  require every other in 0..nodes.size {
    if obstacles[other] is none { is_clear(nodes[other].needs, nodes, obstacles) }
  }

  decreases id
  claim if obstacles[id] is none { not is_stuck(nodes, id) }

  prove every maker in 0..id {
    if obstacles[maker] is none { not is_stuck(nodes, maker) }
  } by {
    clear_is_not_stuck(nodes, obstacles, maker)
  }
}

// Works back from the tainted steps, through what they lack, to each file that no step can make
// again.
fn missing_sources(nodes: [Node]) -> Set<FileName> {
  proved require is_in_order(nodes)
  claim every file: FileName {
    result.has(file) == any id in 0..nodes.size { is_to_fetch(nodes, id, file, :sources) }
  }

  var wanted = nodes.map(node => node.is_tainted), files = Set<FileName>()
  for id in reverse 0..nodes.size {
    // Each file is found already, or else lies behind a wanted step that is still to come.
    invariant wanted.size == nodes.size
    invariant every file: FileName {
      (files.has(file) or any next in 0..id { wanted[next] and depends_on_lost(nodes, next, file) })
        == any start in 0..nodes.size { is_to_fetch(nodes, start, file, :sources) }
    }

    if not wanted[id] { continue }
    want_makers(nodes[id], edit wanted)
    add_irreplaceable(nodes[id].needs, nodes, edit files)
  }

  files
}

fn add_irreplaceable(needs: [Need], nodes: [Node], edit files: Set<FileName>) {
  proved require every need in needs { need.maker < nodes.size }
  claim every file: FileName {
    files.has(file)
      == ((old files).has(file) or any need in needs {
        need.file == file and not need.is_ready and is_irreplaceable(nodes[need.maker])
      })
  }

  for need in needs {
    if not need.is_ready and not can_remake(nodes[need.maker]) { files.add(need.file) }
  }
}
