// Why the planner's obstacles are the real ones: what it finds lost or missing among its nodes is
// just what is lost or missing in the history that they were made from.
part of plans

proof fn obstacle_is_real(now: Situation, nodes: [Node], id: Int, missing: FileName) {
  require now.is_told_by(nodes), planner.depends_on_lost(nodes, id, missing)
  decreases id
  claim now.is_lost(missing) and now.waits_for(id, missing)

  prove every need in nodes[id].needs {
    if not need.is_ready
        and need.maker < id
        and planner.depends_on_lost(nodes, need.maker, missing) {
      now.is_lost(missing) and now.waits_for(need.maker, missing)
    }
  } by {
    obstacle_is_real(now, nodes, need.maker, missing)
  }
}

proof fn obstacle_is_found(now: Situation, nodes: [Node], id: Int, missing: FileName) {
  require now.is_told_by(nodes), now.is_lost(missing), now.waits_for(id, missing)
  decreases id
  claim planner.depends_on_lost(nodes, id, missing)

  prove every maker in 0..id {
    if now.waits_for(maker, missing) { planner.depends_on_lost(nodes, maker, missing) }
  } by {
    obstacle_is_found(now, nodes, maker, missing)
  }
}

proof fn obstacles_agree(now: Situation, nodes: [Node], id: Int) {
  require now.is_told_by(nodes)
  claim every file: FileName {
    planner.depends_on_lost(nodes, id, file) == (now.is_lost(file) and now.waits_for(id, file))
  } by {
    if planner.depends_on_lost(nodes, id, file) { obstacle_is_real(now, nodes, id, file) }
    if now.is_lost(file) and now.waits_for(id, file) { obstacle_is_found(now, nodes, id, file) }
  }
}

// A tainted file taints the step that made it, unless that has run again since.
proof fn sound_makes_sound(now: Situation, file: FileName, maker: Int) {
  require now.history.latest(file.generation) == file,
    now.history.makers.get(file.generation) == maker
  claim if now.tainted.has(file) { now.is_tainted(maker) }
}

proof fn fetches_agree(now: Situation, nodes: [Node], id: Int, fetch: Fetch) {
  require now.is_told_by(nodes), 0 <= id < nodes.size
  claim every file: FileName {
    planner.is_to_fetch(nodes, id, file, fetch) == now.is_to_fetch(id, file, fetch)
  }

  obstacles_agree(now, nodes, id)
  prove every need in nodes[id].needs {
    planner.is_out_of_reach(nodes, need) == now.is_out_of_reach(need.file)
  } by {
    obstacles_agree(now, nodes, need.maker)  // So both mean the same by a maker that is stuck.
    sound_makes_sound(now, need.file, need.maker)
  }
}
