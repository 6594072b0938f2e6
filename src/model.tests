// Drives a Catalog with long random histories, beside a slow model that shares none of its logic.
import random
import ./catalog { Catalog }
import ./names { Content, FileName, Generation, parse_reference }
import ./planner { Fetch }
import ./plans { Action }
import ./reports

const group_names: List<Text> = ["a", "b", "c", "d"]

data ModelFile { name: FileName, content: Content, step: Text, sources: List<FileName> }

// `inputs` and `outputs` are those of its latest run.
data ModelStep { label: Text, inputs: List<FileName>, outputs: List<FileName> }

data ModelJob {
  name: Text,
  pins: List<(Text, FileName)>,  // `@all` has one for each of its files
  todo: List<Action> = [],
  sealed_count: Int = 0,
  reads: List<FileName> = [],  // all that its next step has read, in any try
}

data Model {
  limits: Map<Text, Int> = Map(),
  numbers: Map<Text, Int> = Map(),
  files: List<ModelFile> = [],
  steps: List<ModelStep> = [],
  jobs: List<ModelJob> = [],  // the unfinished ones
  // each step's label, with each file that any run of it read
  reads: Set<(Text, FileName)> = Set(),
  first_names: Map<Text, List<(Text, FileName)>> = Map(),  // the pins that each step first read by
  bad: List<FileName> = [],
  expired: List<Generation> = [],
  gone: List<FileName> = [],
  restored: List<FileName> = [],
}

fn Model.file(self, name: FileName) -> read ModelFile {
  @files.first_where(file => file.name == name) else panic("it was sealed")
}

fn Model.maker(self, name: FileName) -> read ModelStep {
  @steps.first_where(step => step.label == @file(name).step) else panic("it was made")
}

fn Model.is_sealed(self, name: FileName) -> Bool { @files.any(file => file.name == name) }

fn Model.latest(self, generation: Generation) -> FileName {
  @files.last_where(file => file.name.generation == generation)?.name else panic("it was sealed")
}

fn Model.newest_first(self, group: Str) -> List<Generation> {
  @files
    .filter(file => file.name.generation.group == group and file.name.version == 1)
    .map(file => file.name.generation)
    .filter(generation => not @expired.has(generation))
    .sorted_by(generation => -generation.number)
}

fn Model.age(edit self) {
  for group in group_names {
    for at, generation in @newest_first(group) {
      if at >= @limits[group] { @expired.push(generation) }
    }
  }

  to_run = @steps_to_run()
  for name in @files.map(file => file.name) {
    is_old = @expired.has(name.generation) or @latest(name.generation) != name
    is_pinned = @jobs.any(job => job.pins.any(pin => pin.1 == name))
    is_kept = is_pinned or @restored.has(name) or @is_read_by(to_run, name)
    if is_old and not is_kept { @gone.push_unique(name) }
  }

  expect @steps_to_run() == to_run
}

// Whether one of these steps would read the file, and not a newer version that another of them
// makes.
fn Model.is_read_by(self, labels: Set<Text>, name: FileName) -> Bool {
  @latest(name.generation) == name
    and not labels.has(@file(name).step)
    and @steps.any(step => labels.has(step.label) and generations(step.inputs).has(name.generation))
}

fn Model.next_file(edit self, group: Text) -> FileName {
  @numbers.increment(group)
  FileName { generation: Generation { group, number: @numbers[group] }, version: 1 }
}

// Each file gets its own size, so that no two have the same content.
fn Model.next_content(self, offset: Size) -> Content {
  Content { size: @files.size + offset, sha256: [0; 32] }
}

fn Model.record(edit self, label: Text, inputs: List<FileName>, outputs: List<FileName>) {
  for name in outputs {
    @files.push(ModelFile { name, content: @next_content(0), step: label, sources: inputs })
  }

  for name in inputs { @reads.add((label, name)) }
  step = ModelStep { label, inputs, outputs }
  if @steps.find_where(other => other.label == label) is some(at) {
    @steps[at] = step
  } else {
    @steps.push(step)
  }
}

fn Model.tainted(self) -> Set<FileName> {
  var tainted = Set.of(@bad)
  loop {
    size = tainted.size
    for file in reverse @files {
      if file.sources.any(source => tainted.has(source)) { tainted.add(file.name) }
    }

    if tainted.size == size { return tainted }
  }
}

// Collects the steps that would have to run for this one to, and the missing files in their way.
fn Model.explore(
  self,
  step: ModelStep,
  tainted: Set<FileName>,
  edit steps: Set<Text>,
  edit missing: Set<FileName>,
) {
  if not steps.add(step.label) { return }
  for input in step.inputs {
    name = @latest(input.generation)
    if not @gone.has(name) and not tainted.has(name) { continue }
    maker = @maker(name)
    if maker.inputs.is_empty() and not maker.outputs.any(output => tainted.has(output)) {
      missing.add(name)
    } else {
      @explore(maker, tainted, edit steps, edit missing)
    }
  }
}

// Returns the tainted steps that no missing file blocks, and the steps that have to run for them.
fn Model.steps_to_run(self) -> Set<Text> {
  tainted = @tainted()
  var to_run = Set<Text>()
  for step in @steps {
    if not step.touches(tainted) { continue }
    var steps = Set<Text>(), missing = Set<FileName>()
    @explore(step, tainted, edit steps, edit missing)
    if missing.is_empty() { to_run.add_all(steps) }
  }

  to_run
}

// Returns the missing files that are in a step's way.
fn Model.obstacles(self, step: ModelStep, tainted: Set<FileName>) -> Set<FileName> {
  var steps = Set<Text>(), missing = Set<FileName>()
  @explore(step, tainted, edit steps, edit missing)
  missing
}

fn Model.missing(self, fetch: Fetch) -> Set<FileName> {
  tainted = @tainted()
  var files = Set<FileName>()
  for step in @steps {
    if not step.touches(tainted) { continue }
    sources = @obstacles(step, tainted)
    if sources.is_empty() { continue }
    match fetch {
      :sources => files.add_all(sources)
      :nearest => for name in step.inputs.map(input => @latest(input.generation)) {
        maker = @maker(name)
        if not @gone.has(name) or maker.touches(tainted) { continue }
        if maker.inputs.is_empty() or not @obstacles(maker, tainted).is_empty() { files.add(name) }
      }
    }
  }

  files
}

fn ModelStep.touches(self, files: Set<FileName>) -> Bool {
  (@inputs + @outputs).any(file => files.has(file))
}

type World { catalog: Catalog, model: Model, rng: random.Rng, job_count: Int = 0 }

fn World.group(edit self) -> Text { group_names[@rng.below(group_names.size)] }

fn World.new_job_name(edit self) -> Text {
  @job_count += 1
  "j{@job_count}"
}

fn World.set_limit(edit self) {
  group = @group()
  @model.limits[group] = 1 + @rng.below(4)
  @catalog.set_limit(group, @model.limits[group])
}

fn World.put(edit self) {
  group = @group()
  file = @model.next_file(group)
  expect @catalog.put(group, @model.next_content(0)) == file
  @model.record("{file.generation}", [], [file])
}

fn World.start(edit self) {
  var pins = List<(Text, FileName)>()
  for group in group_names {
    generations = @model.newest_first(group)
    back = @rng.below(3)
    is_read = back < generations.size
    if is_read {
      pins.push(("{group}@{-back}", @model.latest(generations[back])))
    }

    is_all_read = not generations.is_empty() and @rng.below(5) == 0
    if is_all_read {
      for generation in reverse generations {
        pins.push(("{group}@all", @model.latest(generation)))
      }
    }

    is_contested = @model.jobs.any(job => job.pins.any(((_, file)) => {
      file.generation.group == group and file.version == 1 and not @model.is_sealed(file)
    }))

    if @rng.below(2) == 0 and not ((is_read or is_all_read) and is_contested) {
      pins.push(("{group}@+1", @model.next_file(group)))
    }
  }

  name = @new_job_name()
  @catalog.start(name, Set.of(pins.map(pin => parse_reference(pin.0))))
  @model.jobs.push(ModelJob { name, pins })
}

// Runs a step, which sometimes fails before it's sealed, so that its job has to restart. An
// ordinary job may also be restarted while the step goes on.
fn World.run_step(
  edit self,
  job: ModelJob,
  step: Text,
  inputs: List<(Text, FileName)>,
  outputs: List<(Text, FileName)>,
) -> Bool {
  for reference in Set.of(inputs.map(pin => pin.0)) {
    files = inputs.filter(pin => pin.0 == reference).map(pin => pin.1)
    expect @catalog.read(job.name, step, parse_reference(reference)) == files
    for file in files { expect @catalog.content(file) == @model.file(file).content }
    while job.todo.is_empty() and not outputs.is_empty() and @rng.below(8) == 0 {
      @catalog.restart(job.name)
    }
  }

  for at, (reference, _) in outputs {
    @catalog.write(job.name, step, parse_reference(reference), @model.next_content(at))
  }

  if @rng.below(6) == 0 {
    @catalog.restart(job.name)
    return false
  }

  expect @catalog.seal(job.name, step) == outputs.map(pin => pin.1)
  true
}

fn World.advance(edit self, at: Int) {
  job = copy @model.jobs[at]
  if job.todo.first() is some(action) {
    label = copy @model.steps[action.step].label
    var inputs = action.inputs.map(file => ("{file.generation}", copy file))
    for (reference, first) in @model.first_names.get(label) else [] {
      planned = action.inputs.first_where(file => file.generation == first.generation)
      inputs.push((reference, planned else panic("a rerun reads the same generations")))
    }

    if not @run_step(job, label, inputs, action.outputs.map(file => ("{file}", copy file))) {
      return
    }

    @model.record(label, action.inputs, action.outputs)
    _ = @model.jobs[at].todo.remove(0)
    @model.age()
    if job.todo.size == 1 { @end(at) }
    return
  }

  var inputs = List<(Text, FileName)>(), outputs = List<(Text, FileName)>()
  for reference in Set.of(job.pins.map(pin => pin.0)) {
    if @rng.below(3) == 0 { continue }
    pins = job.pins.filter(pin => pin.0 == reference)
    if @model.is_sealed(pins[0].1) { inputs.extend(pins) } else { outputs.extend(pins) }
  }

  step = "s{job.sealed_count}"
  for (_, file) in inputs { @model.jobs[at].reads.push_unique(file) }
  if inputs.size + outputs.size > 0 and @run_step(job, step, inputs, outputs) {
    reads = replace(edit @model.jobs[at].reads, [])
    @model.record("{job.name}/{step}", reads, outputs.map(pin => pin.1))
    @model.first_names["{job.name}/{step}"] = inputs
    @model.jobs[at].sealed_count += 1
  }
}

fn World.end(edit self, at: Int) {
  job = @model.jobs.remove(at)
  if job.todo.is_empty() { @catalog.finish(job.name) } else { @catalog.abandon(job.name) }
}

fn World.mark_bad(edit self) {
  file = @rng.choice(@model.files.last_items(12))?.name else return
  if @rng.below(2) == 0 {
    expect @catalog.mark_bad(parse_reference("{file}")) == [file]
    @model.bad.push(file)
    return
  }

  versions =
    @model.files.map(other => other.name).filter(name => name.generation == file.generation)
  expect @catalog.mark_bad(parse_reference("{file.generation}")) == versions
  @model.bad.extend(versions)
}

fn World.restore(edit self, name: FileName) {
  is_latest = @model.latest(name.generation) == name
  reference = if is_latest and @rng.below(2) == 0 {
    name.generation.reference()
  } else {
    name.reference()
  }

  expect @catalog.restore(reference, @model.next_content(0)) fails :other_bytes(_)
  expect @catalog.restore(reference, @model.file(name).content) == name
  @model.gone.retain(other => other != name)
  @model.restored.push_unique(name)
}

fn World.restore_any(edit self) {
  @restore(@rng.choice(@model.files.last_items(20))?.name else return)
}

fn World.release(edit self) {
  file = copy @rng.choice(@model.restored + @model.files.last_items(1).map(last => last.name))
    else return
  is_exact = @rng.below(2) == 0
  released = @model.restored
    .filter(name => if is_exact { name == file } else { name.generation == file.generation })
    .sorted_by(name => name.version)
  expect @catalog.release(parse_reference(if is_exact { "{file}" } else { "{file.generation}" }))
    == released
  @model.restored.retain(name => not released.has(name))
}

// Restores all that `missing` lists, in any order.
fn World.unblock(edit self, fetch: Fetch) {
  var files = @catalog.missing(fetch).keys()
  @rng.shuffle(edit files)
  for file in files {
    @restore(file)
    @model.age()
    @expect_same_files()
  }

  expect @catalog.plan().blocked.is_empty()
}

fn World.start_rerun(edit self) -> Bool {
  todo = @catalog.plan().actions
  if todo.is_empty() or @model.jobs.any(job => not job.todo.is_empty()) { return false }
  name = @new_job_name()
  @catalog.start_rerun(name, allows_blocked: true)
  pins = todo.flat_map(action => action.inputs + action.outputs).map(file => ("{file}", copy file))
  @model.jobs.push(ModelJob { name, pins, todo })
  true
}

fn World.expect_same_files(self) {
  kept = @model.files.filter(file => not @model.gone.has(file.name))
  expect @catalog.stored == Map.of(kept, file => (copy file.name, file.content))
  expect @catalog.restored == Set.of(@model.restored)
  for file in @model.files { expect @catalog.sealed_content(file.name) == file.content }
}

fn World.expect_same_reads(self) {
  expect @catalog.history.steps.map(step => step.runs[step.runs.size - 1].inputs)
    == @model.steps.map(step => step.inputs)
}

fn World.expect_right_lineage(self) {
  for file in @model.files {
    readers = @model.steps.filter(step => @model.reads.has((step.label, file.name)))
    lines =
      file.sources.map(source => "from {source}") + readers.map(step => "read by {step.label}")
    expect reports.lineage(@catalog, file.name).lines()[2..].join("\n") == lines.join("\n")
  }
}

fn World.expect_right_plan(self) {
  tainted = @model.tainted()
  expect @catalog.history.tainted() == tainted
  plan = @catalog.plan()
  var blocked_count = 0
  for at, step in @model.steps {
    if not step.touches(tainted) { continue }
    missing = @model.obstacles(step, tainted)
    if not missing.is_empty() {
      expect plan.blocked.any(blocked => blocked.step == at and missing.has(blocked.missing))
      blocked_count += 1
    }
  }

  expect plan.blocked.size == blocked_count
  for fetch in Fetch.all { expect @catalog.missing(fetch) == @model.missing(fetch) }
  expect plan.actions.map(action => @model.steps[action.step].label).sorted()
    == @model.steps_to_run().keys().sorted()

  // Following the plan, each step finds sound copies of all its inputs, and remakes its outputs.
  var at_hand = Set.of(@catalog.stored.keys()).difference(tainted)
  for action in plan.actions {
    step = @model.steps[action.step]
    expect generations(action.inputs) == generations(step.inputs)
    expect generations(action.outputs) == generations(step.outputs)
    expect action.inputs.all(file => at_hand.has(file))
    expect not action.outputs.any(file => @model.is_sealed(file))
    at_hand.extend(action.outputs)
  }
}

fn generations(files: [FileName]) -> Set<Generation> { Set.of(files.map(file => file.generation)) }

fn World.take_a_turn(edit self) {
  job = @rng.below(3)
  is_job = job < @model.jobs.size
  match @rng.below(22) {
    0 => @set_limit()
    1 => @mark_bad()
    2 | 3 => _ = @start_rerun()
    4..=6 => @put()
    7..=9 => if is_job { @end(job) } else { @start() }
    10 => @restore_any()
    11 => @release()
    else => if is_job { @advance(job) } else { @start() }
  }

  @model.age()
}

fn new_world(seed: u32) -> World {
  var world = World { catalog: Catalog.new(), model: Model {}, rng: random.new(seed) }
  for at, group in group_names {
    world.catalog.define(group, at + 1)
    world.model.limits[group] = at + 1
  }

  world
}

test "a catalog agrees with the model, and a rerun leaves only the blocked steps" (seed: u32) {
  set_time_limit(120s)
  var world = new_world(seed)
  for _ in 0..90 {
    world.take_a_turn()
    world.expect_same_reads()
    world.expect_same_files()
    world.expect_right_plan()
  }

  while not world.model.jobs.is_empty() { world.end(0) }
  blocked = world.catalog.plan().blocked.map(entry => entry.step)
  if world.start_rerun() {
    while not world.model.jobs.is_empty() { world.advance(0) }
  }

  after = world.catalog.plan()
  expect after.actions.is_empty() and after.blocked.map(entry => entry.step) == blocked
  world.expect_right_lineage()
}

test "restoring all that is missing unblocks the plan, which then clears the taint" (
  seed: u32,
  fetch: Fetch,
) {
  set_time_limit(120s)
  var world = new_world(seed)
  for _ in 0..120 { world.take_a_turn() }
  world.unblock(fetch)
  world.expect_right_plan()

  // The plan holds what it reads, so the files needn't stay restored.
  for file in copy world.model.restored { _ = world.catalog.release(file.reference()) }
  world.model.restored.clear()
  world.model.age()
  world.expect_same_files()

  while not world.model.jobs.is_empty() { world.end(0) }
  if world.start_rerun() {
    while not world.model.jobs.is_empty() { world.advance(0) }
  }

  after = world.catalog.plan()
  expect after.actions.is_empty() and after.blocked.is_empty()
}
