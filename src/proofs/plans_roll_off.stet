// Why a plan doesn't decay: it stays the same when files that it doesn't read roll off.
part of plans

// Whether what is stored after a roll-off has nothing new, and has all that a plan read before it.
pub spec fn Plan.is_spared(
  self,
  before: Map<FileName, Content>,
  after: Map<FileName, Content>,
) -> Bool {
  (every file, _ in after { before.has(file) })
    and every file, _ in before { after.has(file) or not @reads(file) }
}

// The part of what `make` claims that these proofs use.
spec fn Plan.suits(self, now: Situation) -> Bool {
  (every id in 0..now.history.steps.size {
    if now.is_tainted(id) {
      @runs(id) or any entry in @blocked { entry.step == id }
    }
  })
    and (every entry in @blocked {
      now.is_lost(entry.missing) and now.waits_for(entry.step, entry.missing)
    })
    and (every action in @actions {
      now.is_tainted(action.step) or any later in @actions {
        later.step > action.step and now.lacks_output_of(later.step, action.step)
      }
    })
    and @provides(now)
    and @reads_latest(now.history)
}

// Whether a plan runs the maker of each generation that one of its steps lacks, and runs no sound
// step that read nothing.
spec fn Plan.provides(self, now: Situation) -> Bool {
  every action in @actions {
    now.history.steps.get(action.step) is some(step)
      and (now.is_tainted(action.step) or not step.runs[0].inputs.is_empty())
      and every input in step.runs[0].inputs {
        not now.is_lacking(input.generation)
          or (now.history.makers.get(input.generation) is some(maker) and @runs(maker))
      }
  }
}

spec fn Plan.reads_latest(self, history: History) -> Bool {
  every action in @actions {
    action.repeats_step(history) and every input in action.inputs { @leaves_latest(input, history) }
  }
}

// Whether this is an earlier situation, less some files that its plan doesn't read.
spec fn Situation.is_rolled_off_from(self, before: Situation, plan: Plan) -> Bool {
  @differs_only_in_files(before) and plan.is_spared(before.stored, @stored)
}

proof fn still_provides(plan: Plan, before: Situation, after: Situation) {
  require plan.suits(before), after.is_rolled_off_from(before, plan)
  claim plan.provides(after)
}

// Nothing that is lost stands in the way of a step that a plan provides for.
proof fn never_waits(plan: Plan, now: Situation, id: Int, missing: FileName) {
  require plan.provides(now), plan.runs(id), now.is_lost(missing)
  decreases id
  claim not now.waits_for(id, missing)

  prove every maker in 0..id {
    if plan.runs(maker) { not now.waits_for(maker, missing) }
  } by {
    never_waits(plan, now, maker, missing)
  }
}

// If each of two plans could be followed in the other's situation, they run the same steps. A
// tainted step can't be blocked in just one, and a sound step runs for a later one that both run.
proof fn runs_too(plan: Plan, now: Situation, other: Plan, other_now: Situation, id: Int) {
  require plan.suits(now), other.suits(other_now), other.runs(id)
  require now.differs_only_in_files(other_now)
  require plan.provides(other_now), other.provides(now)
  decreases now.history.steps.size - id
  claim plan.runs(id)

  prove every entry in plan.blocked { entry.step != id } by {
    never_waits(other, now, id, entry.missing)
  }

  prove every later in other.actions {
    if later.step > id { plan.runs(later.step) }
  } by {
    runs_too(plan, now, other, other_now, later.step)
  }
}

// The steps that run settle which version of each generation is read.
proof fn reads_too(plan: Plan, other: Plan, history: History) {
  require plan.reads_latest(history), other.reads_latest(history)
  require every step: Int { plan.runs(step) == other.runs(step) }
  claim every file: FileName {
    if other.reads(file) { plan.reads(file) }
  }

  prove every action in other.actions { plan.runs(action.step) }
  prove every action in plan.actions { other.runs(action.step) }
}

proof fn same_work(plan: Plan, before: Situation, next: Plan, after: Situation) {
  require plan.suits(before), next.suits(after), after.is_rolled_off_from(before, plan)
  claim next.has_same_work(plan)

  still_provides(plan, before, after)
  prove every action in plan.actions { next.runs(action.step) } by {
    runs_too(next, after, plan, before, action.step)
  }

  // The same argument holds the other way round.
  prove every action in next.actions { plan.runs(action.step) } by {
    runs_too(plan, before, next, after, action.step)  // The two plans have changed places.
  }

  reads_too(plan, next, before.history)
  reads_too(next, plan, before.history)
}

proof fn same_plan(
  history: History,
  before: Map<FileName, Content>,
  after: Map<FileName, Content>,
) {
  claim if make(history, before) returns plan
      and make(history, after) returns next
      and plan.is_spared(before, after) {
    next.has_same_work(plan)
  }

  if make(history, before) returns plan
      and make(history, after) returns next
      and plan.is_spared(before, after) {
    tainted = history.tainted()
    same_work(plan, Situation { history, stored: before, tainted }, next, Situation {
      history,
      stored: after,
      tainted,
    })
  }
}

pub proof fn survives_roll_off(
  history: History,
  before: Map<FileName, Content>,
  after: Map<FileName, Content>,
) {
  require make(history, before) returns _, make(history, before).is_spared(before, after)
  claim is_as_if_kept(history, before, after)
  claim every file: FileName {
    if is_read(file, history, before) { is_read(file, history, after) }
  }

  same_plan(history, before, after)  // This is the roll-off itself.

  // A plan depends only on which files are stored.
  prove every both: Map<FileName, Content> {
    if (every file: FileName { both.has(file) == before.has(file) })
        and make(history, before) returns plan
        and make(history, both) returns best {
      best.has_same_work(plan)
    }
  } by {
    same_plan(history, before, both)
  }
}

// A command may store new files before its roll-off. If those stay, it's as if they came after it.
pub proof fn survives_additions(
  history: History,
  before: Map<FileName, Content>,
  grown: Map<FileName, Content>,
  after: Map<FileName, Content>,
) {
  require is_as_if_kept(history, grown, after)
  require every file, _ in before { grown.has(file) }
  require every file, _ in grown { before.has(file) or after.has(file) }
  claim is_as_if_kept(history, before, after)
}
