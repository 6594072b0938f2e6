// Why restoring the missing files unblocks a plan, although each restore may roll other files off.
// Those were held for steps of the first plan, and all of those steps still run. So what has gone
// is being made again.
part of plans

// Whether a later plan runs all the steps of the first, and none of their outputs has come back.
pub spec fn Plan.carries_on(
  self,
  first: Plan,
  history: History,
  before: Map<FileName, Content>,
  stored: Map<FileName, Content>,
) -> Bool {
  (every action in first.actions { @runs(action.step) })
    and first.gains_no_output(history, before, stored)
}

pub spec fn Plan.gains_no_output(
  self,
  history: History,
  before: Map<FileName, Content>,
  stored: Map<FileName, Content>,
) -> Bool {
  every file, _ in stored { before.has(file) or not @remakes(file, history) }
}

pub spec fn Plan.remakes(self, file: FileName, history: History) -> Bool {
  history.makers.get(file.generation) is some(maker) and @runs(maker)
}

// With more files at hand, a plan still runs the steps of the first, unless it has their outputs.
proof fn still_runs(
  first: Plan,
  start: Situation,
  last: Plan,
  next: Plan,
  now: Situation,
  id: Int,
) {
  require first.suits(start), next.suits(now), now.differs_only_in_files(start)
  require last.provides(now), every action in first.actions { last.runs(action.step) }
  require first.gains_no_output(now.history, start.stored, now.stored), first.runs(id)
  decreases now.history.steps.size - id
  claim next.runs(id)

  prove every entry in next.blocked { entry.step != id } by {
    never_waits(last, now, id, entry.missing)
  }

  prove every later in first.actions {
    if later.step > id { next.runs(later.step) }
  } by {
    still_runs(first, start, last, next, now, later.step)
  }
}

// One restore: `last` is the plan before it, and `grown` has the file too.
pub proof fn survives_restore(
  history: History,
  before: Map<FileName, Content>,
  stored: Map<FileName, Content>,
  grown: Map<FileName, Content>,
  after: Map<FileName, Content>,
) {
  require make(history, before) returns _, make(history, stored) returns _
  require make(history, grown) returns _, make(history, after) returns _
  require make(history, stored).carries_on(make(history, before), history, before, stored)
  require make(history, before).gains_no_output(history, before, grown)
  require every file: FileName { grown.has(file) == (stored.has(file) or after.has(file)) }
  require is_as_if_kept(history, stored, after)
  claim make(history, after).carries_on(make(history, before), history, before, after)

  first = make(history, before)
  last = make(history, stored)
  next = make(history, grown)
  start = Situation { history, stored: before, tainted: history.tainted() }
  now = Situation { ..start, stored: grown }
  prove last.provides(Situation { ..start, stored })
  prove last.provides(now)
  prove first.suits(start)
  prove next.suits(now)
  prove every action in first.actions { next.runs(action.step) } by {
    still_runs(first, start, last, next, now, action.step)
  }

  prove make(history, after).has_same_work(next)
}

// No step of the plan makes a file that is missing.
pub proof fn missing_is_not_remade(history: History, stored: Map<FileName, Content>, fetch: Fetch) {
  require make(history, stored) returns _, missing(history, stored, fetch) returns _
  claim every file in missing(history, stored, fetch) {
    not make(history, stored).remakes(file, history)
  }

  plan = make(history, stored)
  now = Situation { history, stored, tainted: history.tainted() }
  prove plan.provides(now)
  prove every action in plan.actions {
    every lost: FileName {
      if now.is_lost(lost) { not now.waits_for(action.step, lost) }
    }
  } by {
    never_stuck(plan, now, action.step)
  }
}

proof fn never_stuck(plan: Plan, now: Situation, id: Int) {
  require plan.provides(now), plan.runs(id)
  claim every lost: FileName {
    if now.is_lost(lost) { not now.waits_for(id, lost) }
  } by {
    never_waits(plan, now, id, lost)
  }
}

// Whether a plan makes again each generation that was at hand at the start, and no longer is.
spec fn Plan.replaces_losses(self, start: Situation, now: Situation) -> Bool {
  now.differs_only_in_files(start)
    and @provides(now)
    and every generation, maker in now.history.makers {
      if now.is_lacking(generation) { start.is_lacking(generation) or @runs(maker) }
    }
}

// A step waits for nothing once the lost files that it waited for are back.
proof fn sources_suffice(plan: Plan, start: Situation, now: Situation, id: Int, lost: FileName) {
  require plan.replaces_losses(start, now), now.is_lost(lost)
  require not (start.is_lost(lost) and start.waits_for(id, lost))
  decreases id
  claim not now.waits_for(id, lost)

  sound_makes_sound(now, lost, now.history.makers[lost.generation])
  prove every maker in 0..id {
    if plan.runs(maker) { not now.waits_for(maker, lost) }
  } by {
    never_waits(plan, now, maker, lost)
  }

  prove every maker in 0..id {
    if not (start.is_lost(lost) and start.waits_for(maker, lost)) { not now.waits_for(maker, lost) }
  } by {
    sources_suffice(plan, start, now, maker, lost)
  }
}

// Nor does a tainted step, once the nearest files are back.
proof fn nearest_suffice(plan: Plan, start: Situation, now: Situation, id: Int, lost: FileName) {
  require plan.replaces_losses(start, now), now.is_lost(lost), start.is_tainted(id)
  require every file: FileName {
    if start.is_missing(file, :nearest) { now.stored.has(file) }
  }

  decreases id
  claim not now.waits_for(id, lost)

  prove every input in now.history.steps[id].runs[0].inputs {
    if now.is_lacking(input.generation)
        and now.history.makers.get(input.generation) is some(maker) {
      input.generation != lost.generation and not now.waits_for(maker, lost)
    }
  } by {
    if now.history.latest(input.generation) is some(file)
        and now.history.makers.get(input.generation) is some(step) {
      sound_makes_sound(now, file, step)
      if plan.runs(step) {
        never_waits(plan, now, step, lost)
      } else if start.is_tainted(step) {
        nearest_suffice(plan, start, now, step, lost)
      } else {
        prove not start.is_to_fetch(id, file, :nearest)
        sources_suffice(plan, start, now, step, lost)
      }
    }
  }
}

pub proof fn ends_unblocked(
  history: History,
  before: Map<FileName, Content>,
  stored: Map<FileName, Content>,
  fetch: Fetch,
) {
  require make(history, before) returns _, make(history, stored) returns _
  require missing(history, before, fetch) returns _
  require make(history, stored).carries_on(make(history, before), history, before, stored)
  require every file, _ in before { stored.has(file) or is_read(file, history, before) }
  require every file in missing(history, before, fetch) { stored.has(file) }
  claim make(history, stored).blocked.is_empty()

  first = make(history, before)
  plan = make(history, stored)
  start = Situation { history, stored: before, tainted: history.tainted() }
  now = Situation { ..start, stored }
  prove plan.provides(now)
  prove first.reads_latest(history)
  prove plan.replaces_losses(start, now)
  if plan.blocked.first() is some(entry) {
    match fetch {
      :nearest => nearest_suffice(plan, start, now, entry.step, entry.missing)
      :sources => {
        prove not start.is_to_fetch(entry.step, entry.missing, :sources)
        sources_suffice(plan, start, now, entry.step, entry.missing)
      }
    }
  }
}
