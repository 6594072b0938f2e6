// The warnings of `@all`: of the tainted files that it has, and of those that it leaves out.
import random
import server/scenarios { CommandResult, run_command }
import /src/main { with_machine }
import /src/names
import ./fixtures { month_status, with_days, with_two_nights }
import ./helpers { expect_error, gens }

// A number that a job was given, and hasn't sealed.
data Reserved { group: Text, number: Int, job: Text, name: Text }

// Gives commands at random, and knows only what they print.
type Scheduler {
  rng: random.Rng,
  jobs: Map<Text, List<Text>> = Map(),  // the unfinished jobs, and their names
  reserved: List<Reserved> = [],
}

fn Scheduler.any_names(edit self) -> List<Text> {
  var chosen = List<Text>()
  for group in ["a", "b"] {
    selectors = ["", "@all", "@all @0", "@0", "@+1", "@+1", "@+2 @+1", "@all @+1"][@rng.below(8)]
    for selector in selectors.words() { chosen.push("{group}{selector}") }
  }

  @rng.shuffle(edit chosen)
  chosen
}

// Runs a command that looks up some names for a job, or for none, and checks its warnings.
fn Scheduler.look_up(self, command: Str, chosen: [Text], job: Str) -> CommandResult {
  outcome = run_command("c {command}")
  lines = outcome.stderr.lines()
  var expected = lines.filter(line => line.ends_with("is tainted")).map(line => "{line}\n").join("")
  if outcome.exit_code != 0 {
    expect outcome.exit_code == 1 and not outcome.stderr.contains("warning")
    return outcome
  }

  for name in chosen {
    for entry in @reserved.sorted_by(entry => entry.number) {
      if name != "{entry.group}@all" or entry.job == job { continue }
      expected.add("gens: warning: {name} leaves out {entry.group}#{entry.number}, ")
      expected.add("which {entry.job} has still to seal\n")
    }
  }

  expect outcome.stderr == expected
  outcome
}

fn Scheduler.start(edit self, job: Text) {
  chosen = @any_names()
  outcome = @look_up("start {job} {chosen.join(" ")}", chosen, job)
  if outcome.exit_code != 0 { return }
  @jobs[job] = chosen
  for line in outcome.stdout.lines() {
    ["pin", name, file] = line.words().list() else continue
    if not name.contains("+") { continue }
    generation = names.parse_reference(file)
    :exact(number, _) = generation.selector else panic("a pin has a version")
    @reserved.push(Reserved { group: generation.group, number, job, name })
  }
}

fn Scheduler.take_a_turn(edit self, turn: Int) {
  group = ["a", "b"][@rng.below(2)]
  job = copy @rng.choice(@jobs.keys()) else return @start("j{turn}")
  match @rng.below(10) {
    0..=2 => @start("j{turn}")
    3 => _ = gens("put {group} new")
    4 | 5 => if not @reserved.is_empty() {
      at = @rng.below(@reserved.size)
      entry = copy @reserved[at]
      _ = gens("write {entry.job} s{entry.group}{entry.number} {entry.name} new")
      if @rng.below(3) > 0 {
        _ = gens("seal {entry.job} s{entry.group}{entry.number}")
        _ = @reserved.remove(at)
      }
    }
    6 => {
      _ = @look_up("restart {job}", @jobs[job], job)
      _ = gens(if @rng.below(2) == 0 { "finish {job}" } else { "abandon {job}" })
      @jobs.swap_remove(job)
      @reserved.retain(entry => entry.job != job)
    }
    7 => {
      _ = run_command("c mark-bad {group}@0")
      _ = @look_up("rerun fix --partial", [], "fix")
    }
    8 => for name in @jobs[job] { _ = @look_up("read {job} r {name}", [], job) }
    else => _ = @look_up("start {job} {@jobs[job].join(" ")}", @jobs[job], job)
  }

  for name in ["{group}@all", "{group}@0"] { _ = @look_up("get {name}", [name], "") }
}

test "@all warns of each bad or tainted file, and of no other" with scenarios {
  stderr = """
    gens: warning: ledger@all includes ledger#1v1, which is tainted
    gens: warning: ledger@all includes ledger#2v1, which is tainted

    """
  with_two_nights(() => {
    for command in ["limit ledger 3", "put ledger new", "mark-bad 'ledger#1'"] { _ = gens(command) }
    printed = CommandResult { exit_code: 0, stdout: "post1\npost2\nnew\n", stderr }
    expect run_command("c get ledger@all") == printed
    expect run_command("c start month ledger@all").stderr == stderr
    expect run_command("c restart month").stderr == stderr
    expect run_command("c read month sum ledger@all") == printed
  })
}

test "@all warns of a day that it leaves out, since a job has still to seal it" with scenarios {
  stderr = "gens: warning: day@all leaves out day#3, which tue has still to seal\n"
  stdout = "{month_status}pin day@all day#4v1\n"
  with_days(() => {
    for command in ["start tue day@+1", "put day new"] { _ = gens(command) }
    for command in ["start month day@all", "start month day@all", "restart month"] {
      expect run_command("c {command}") == CommandResult { stdout, stderr }
    }

    expect run_command("c get day@all") == CommandResult { stdout: "a\nbc\nnew\n", stderr }
    expect gens("read month sum day@all") == "a\nbc\nnew\n"
    expect gens("status month").starts_with(stdout)
    expect_error(
      "start other day@all day@+1",
      1,
      "the job tue has still to seal a generation of day",
    )
  })
}

test "@all warns of just the generations that other jobs have still to seal" (seed: u32)
    with scenarios {
  set_time_limit(120s)
  with_machine(() => {
    for command in ["init", "define a 3", "define b 1", "put a new"] { _ = gens(command) }
    var scheduler = Scheduler { rng: random.new(seed) }
    for turn in 0..25 { scheduler.take_a_turn(turn) }
  })
}
