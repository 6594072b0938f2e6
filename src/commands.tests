// Gives a Catalog commands at random, right or wrong, with many steps open at once. The claims only
// cover calls that return, so this looks for a panic, and for a job that can't be completed.
import bytes
import random
import ./catalog { Catalog }
import ./names { Content, Name, Reference, parse_reference }
import ./reports

const group_names: List<Text> = ["a", "b", "c"]

const selectors: List<Text> = [
  "@0", "@0", "@0", "@-1", "@+1", "@+1", "@+1", "@+2", "#1", "#2", "#3", "#1v1", "#2v1", "#2v2",
  "@all",
]

const step_names: List<Text> = ["s", "t", "u"]
const content = Content { size: 0, sha256: [0; 32] }

type Operator { catalog: Catalog, rng: random.Rng }

fn Operator.one_of(edit self, choices: [Text]) -> Text { choices[@rng.below(choices.size)] }

fn Operator.any_reference(edit self) -> Reference {
  parse_reference(@one_of(group_names) + @one_of(selectors))
}

fn Operator.new_job(self) -> Name { "j{@catalog.jobs.size}" }

fn Operator.unfinished_jobs(self) -> List<Text> {
  @catalog.jobs.filter_map((name, job) => if job.state == :running { "{name}" } else { none })
}

// Usually returns an unfinished job, and otherwise the first, which may have ended.
fn Operator.any_job(edit self) -> Name { @one_of(@unfinished_jobs() + @unfinished_jobs() + ["j0"]) }

fn Operator.work_on(edit self, name: Name) {
  job = copy @catalog.job(name)
  todo = job.planned.keys().filter(step => not job.sealed.has(step))
  step = @one_of(if todo.is_empty() { step_names } else { copy todo.first_items(3) })
  for reference in job.pins.keys() + [@any_reference()] {
    if @rng.below(4) == 0 { continue }
    _ = @catalog.read(name, step, reference) catch _ {}
    if reference.selector is :all { continue }  // The command line refuses it for a write.
    @catalog.write(name, step, reference, content) catch _ {}
  }

  if @rng.below(3) > 0 { _ = @catalog.seal(name, step) }
}

fn Operator.give_a_command(edit self) {
  job = @any_job()
  match @rng.below(22) {
    0 => @catalog.set_limit(@one_of(group_names), 1 + @rng.below(4))
    1 => _ = @catalog.put(@one_of(group_names), content)
    2 | 3 => _ = @catalog.mark_bad(@any_reference())
    4 | 5 => @catalog.start_rerun(@new_job(), allows_blocked: true)
    6..=9 => {
      var references = Set<Reference>()
      for _ in 0..=@rng.below(4) { references.add(@any_reference()) }
      @catalog.start(@new_job(), references)
    }
    10 => @catalog.restart(job)
    11 => @catalog.finish(job)
    12 => @catalog.abandon(job)
    13 => _ = @catalog.restore(@any_reference(), content)
    14 => _ = @catalog.release(@any_reference())
    else => @work_on(job)
  }
}

// Does the planned steps that are left, seals those that are open, and finishes the job.
fn Operator.complete(edit self, name: Name) {
  job = copy @catalog.job(name)
  for step, action in job.planned {
    if job.sealed.has(step) { continue }
    for file in action.inputs { expect @catalog.read(name, step, file.reference()) == [file] }
    for file in action.outputs { @catalog.write(name, step, file.reference(), content) }
    expect Set.of(@catalog.seal(name, step)) == Set.of(action.outputs)
  }

  for step in @catalog.job(name).drafts.keys() { _ = @catalog.seal(name, step) }
  @catalog.finish(name)
}

fn Operator.expect_usable_catalog(self) {
  expect bytes.try_decode<Catalog>(bytes.encode(@catalog)) == @catalog
  expect reports.listing(@catalog).lines().size == @catalog.groups.size + @catalog.stored.size

  // No line names a file twice, and each names all that it should.
  plan = @catalog.plan()
  printed = reports.plan(@catalog, plan)
  statuses = @unfinished_jobs().map(job => reports.status(@catalog, job)).join("")
  for line in (printed + statuses).lines() {
    files = files_in(line)
    expect line.starts_with("pin ") or files == Set.of(files).keys()
  }

  lines = printed.lines()
  for at, action in plan.actions {
    expect Set.of(files_in(lines[at]))
      == Set.of((action.inputs + action.outputs).map(file => "{file}"))
  }
}

fn files_in(line: Str) -> List<Text> {
  line.words().filter(word => word.contains("#") and word.contains("v")).map(word => "{word}")
}

test "whatever commands came before, each job can be completed and the taint cleared" (seed: u32) {
  set_time_limit(120s)
  var operator = Operator { catalog: Catalog.new(), rng: random.new(seed) }
  for group in group_names {
    operator.catalog.define(group, 3)
    _ = operator.catalog.put(group, content)
  }

  for _ in 0..90 {
    operator.give_a_command() catch _ {}
    operator.expect_usable_catalog()
  }

  for job in operator.unfinished_jobs() { operator.complete(job) }
  before = operator.catalog.plan()
  if not before.actions.is_empty() {
    operator.catalog.start_rerun("last", allows_blocked: true)
    operator.complete("last")
  }

  after = operator.catalog.plan()
  expect after.actions.is_empty()
  expect after.blocked.map(entry => entry.step) == before.blocked.map(entry => entry.step)
  operator.expect_usable_catalog()
}
