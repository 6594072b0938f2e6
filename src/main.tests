// These tests run the real main on a simulated machine, with its catalog in the folder c.
import io
import sim
import tasks
import server/scenarios {
  CommandResult, check_all_or_nothing, read_file, read_file_bytes, run_command, start_command,
  write_file,
}
import ./scenes/fixtures { with_catalog, with_days, with_open_step }
import ./scenes/helpers { Harm, expect_error, gens, incoming_count, link, stored_path }

// Starts with no catalog, and with some files to store.
pub fn with_machine(scene: fn()) {
  scenarios.run(
    main,
    autostart: false,
    files: [("new", "new\n"), ("long", "longer\n"), ("tape", "a\n")],
    scene,
  )
}

test "mistakes are reported, each with its exit code" with scenarios {
  with_catalog(() => {
    expect_error("put out new", 1, "there is no group out")
    expect_error("get in", 2, "in isn't a name like trades@0 or trades#3")
    expect_error("put in absent", 4, "absent: no such file or folder")
    expect_error("init", 4, "that folder already has a catalog or other files")
    expect run_command(each("c define a/b 1", "c define a 0")).exit_code == 2
    expect run_command(each("d list", "d define a 1", "d put a new")).stderr.contains("no catalog")
  })
}

test "a damaged file is never printed" with scenarios {
  with_catalog(() => {
    write_file(stored_path("two\n"), each("twp\n", "two", ""))
    expect_error("get in@0", 4, "the stored copy of in#2v1 is lost or damaged")
  })
}

test "a damaged catalog is refused, and no file is swept" (position: u16, cuts: Bool)
    with scenarios {
  with_catalog(() => {
    var saved = read_file_bytes("c/catalog") else panic("it was saved")
    at = Int(position) % saved.size
    if cuts { saved.truncate(at) } else { saved[at] ^= 1 }
    write_file("c/catalog", saved)
    expect_error(
      "limit in 1",
      4,
      "the catalog is damaged, or is from a later version of this program",
    )
    expect read_file(stored_path("one\n")) == "one\n"
  })
}

test "verify names each damaged file, sealed or not" with scenarios {
  with_open_step(() => {
    expect gens("verify") == ""
    write_file(stored_path("one\n"), "")
    write_file(stored_path("ONE\n"), "0NE\n")
    expect run_command("c verify")
      == CommandResult { exit_code: 4, stdout: "damaged in#1v1\ndamaged out#1v1\n" }
  })
}

test "a crash leaves a catalog made or not made" with scenarios {
  with_machine(() => check_all_or_nothing("c init", reads: ["c list"]))
}

test "a slow writer holds nobody up, and is swept only if it dies" with scenarios {
  with_catalog(() => {
    writer = start_command("c put in -")
    writer.type_text("slow\n")
    _ = tasks.sleep(1s)
    expect gens("put in new") == "in#3v1\n"
    expect incoming_count() == 1

    if each(true, false) {
      writer.close_input()
      expect writer.wait_for_exit(1m) == 0
      expect gens("get in@0") == "slow\n"
    } else {
      writer.signal(:kill)
      expect writer.wait_for_exit(1m) == 137
      expect gens("put in new") == "in#4v1\n"
    }

    expect incoming_count() == 0
  })
}

test "a refused write leaves nothing on the disk" with scenarios {
  with_open_step(() => {
    expect_error("write night post in@0 new", 1, "in#2v1 is sealed, and can't change")
    expect_error("write night a/b out@+1 new", 1, "a/b can't be the name of a new step")
    expect incoming_count() == 0 and read_file(stored_path("new\n")) is none
  })
}

test "init leaves alone a folder that has other files" with scenarios {
  path = each("c/files/letter", "c/incoming/letter")
  with_machine(() => {
    write_file(path, "mine\n")
    expect_error("init", 4, "that folder already has a catalog or other files")
    expect run_command(each("c define in 1", "c put in -")).stderr.contains("no catalog")
    expect read_file(path) == "mine\n"
  })
}

fn stray_warning(path: Str) -> Text {
  "gens: warning: couldn't remove a spare file: \"{path}\": the folder isn't empty\n"
}

// Returns how many digits the store's own names have, in files/ or in incoming/.
fn name_length(folder: Str) -> Size {
  if folder == "c/files" { 64 } else { 32 }
}

// Returns a path in files/ or incoming/ that has the form of the store's own.
fn own_path(folder: Str, digit: Str) -> Text { "{folder}/{digit.repeat(name_length(folder))}" }

test "a stray folder doesn't keep a file that has rolled off on the disk" with scenarios {
  with_catalog(() => {
    stray = own_path("c/files", "0")
    write_file("{stray}/a", "mine\n")
    expect run_command("c put in new")
      == CommandResult { exit_code: 0, stdout: "in#3v1\n", stderr: stray_warning(stray) }
    expect read_file(stored_path("one\n")) is none
    expect read_file("{stray}/a") == "mine\n"
  })
}

test "a sweep warns of each spare file that it can't remove, and removes the rest" with scenarios {
  folder = each("c/files", "c/incoming")
  strays = each("0", "5", "f", "0 5 f").words().map(digit => own_path(folder, digit))
  spares =
    ["1", "6", "e"].flat_map(digit => [own_path("c/files", digit), own_path("c/incoming", digit)])
  with_catalog(() => {
    for stray in strays { write_file("{stray}/a", "mine\n") }
    for spare in spares { write_file(spare, "left by a crash\n") }
    stderr = strays.map(stray => stray_warning(stray)).join("")
    expect run_command("c limit in 1") == CommandResult { exit_code: 0, stderr }
    for spare in spares + [stored_path("one\n")] { expect read_file(spare) is none }
    expect gens("verify") == ""
  })
}

test "a read is recorded even if the file then can't be printed" with scenarios {
  with_open_step(() => {
    write_file(stored_path("two\n"), "twp\n")
    expect_error("read night post in@0", 4, "the stored copy of in#2v1 is lost or damaged")
    expect gens("status night").contains("  read in#2v1\n")
  })
}

fn set_free_bytes(count: Int) {
  scenarios.main_host().edit_disk(disk => { disk.free_bytes = count })
}

test "a file that leaves no room for the catalog doesn't stay on the disk" with scenarios {
  with_catalog(() => {
    set_free_bytes(5000)
    expect run_command("c put in -", input: "x".repeat(4990))
      == CommandResult { exit_code: 4, stderr: "gens: c/catalog: the disk is full\n" }
    _ = gens("limit in 1")
  })
}

test "a killed writer's bytes don't keep it from being run again" with scenarios {
  with_catalog(() => {
    set_free_bytes(8000)
    writer = start_command("c put in -")
    writer.type_text("x".repeat(5000))
    _ = tasks.sleep(1s)
    writer.signal(:kill)
    expect writer.wait_for_exit(1m) == 137
    expect gens("put in -", "x".repeat(5000)) == "in#3v1\n"
  })
}

test "however a write fails, a file that had room before still has" with scenarios {
  set_time_limit(300s)
  command = each("c put out -", "c write night post out@+1 -")
  size = each(8000, 9990, 12_000)  // It fits, or leaves no room for the catalog, or doesn't fit.
  with_open_step(() => {
    before = gens("list") + gens("status night")
    set_free_bytes(10_000)
    simulate(() => { _ = run_command(command, input: "x".repeat(size)) })
    if gens("list") + gens("status night") != before { return }

    // A command that was killed as it saved leaves a file that is only missed once room runs out.
    fitting = "y".repeat(8000)
    if run_command(command, input: fitting).exit_code != 0 {
      _ = run_command(command, input: fitting)
    }

    expect gens("list") + gens("status night") != before
    expect gens("verify") == ""
  })
}

test "a command for one file treats @all as a wrong command line" with scenarios {
  with_open_step(() => {
    _ = gens("limit in 1")
    for command in [
      "write night post in@all new",
      "lineage in@all",
      "mark-bad in@all",
      "restore in@all new",
      "release in@all",
    ] {
      expect_error(command, 2, "only get, start and read accept in@all")
    }

    expect run_command("--help").stdout.contains("trades@all")
  })
}

test "@all prints nothing if any of its files is damaged" with scenarios {
  with_days(() => {
    write_file(stored_path("c\n"), "d\n")
    _ = gens("start month day@all")
    for command in ["get", "read month sum"] {
      expect_error("{command} day@all", 4, "the stored copy of day#2v1 is lost or damaged")
    }
  })
}

test "switching a link during a put leaves the standby catalog alone" with scenarios {
  operation = each(1..=80)
  with_catalog(() => {
    for command in ["init", "define h 3", "put h long"] { _ = run_command("standby {command}") }
    link("c", "cur")
    (_, switched) = sim.pause_at_file_operation(
      operation,
      1m,
      () => run_command("cur put in new"),
      _ => link("standby", "cur"),
    )

    if operation == 80 { expect switched is none }  // So no operation was left out.
    expect run_command("standby get h@0") == CommandResult { stdout: "longer\n" }
  })
}

// The ways in which a path that led to c can come to lead to standby.
table Switch  | path: Str {
  last_link   | "cur"
  middle_link | "cur/files/.."
  linked_link | "via"
  rename      | "c"
}

fn Switch.apply(self) {
  if self == :rename {
    io.rename("c", "retired")
    io.rename("standby", "c")
  } else {
    link("standby", "cur")
  }
}

data Outcome { result: CommandResult, first: Map<Text, List<u8>>, standby: Map<Text, List<u8>> }

// Returns all the files in a folder and below it.
fn files_in(folder: Path) -> Map<Text, List<u8>> {
  top = io.Folder.open_to_read(folder)
  files = top.walk(enter: _ => true).filter(entry => entry.stat.kind == :file)
  Map.of(files, file => (copy file.name, top.read(file.name)))
}

// Runs a command, and switches its path just before one of its file operations, if it has that
// many. The two catalogs have the same names, and different bytes.
fn run_switched(arguments: Str, switch: Switch, operation: Int) -> (Outcome, Bool) {
  var outcome: Outcome? = none, was_switched = false
  with_machine(() => {
    setup = ["init", "define in 1", "put in -", "start j in@0 in@+1", "write j s in@+1 -"]
    for command in setup.flat_map(words => ["c {words}", "standby {words}"]) {
      expect run_command(command, input: command).exit_code == 0
    }

    link("c", "cur")
    link("cur", "via")
    (result, switched) = sim.pause_at_file_operation(
      operation,
      1m,
      () => run_command("{switch.path} {arguments}"),
      _ => switch.apply(),
    )

    was_switched = switched is not none
    outcome = if was_switched and switch == :rename {
      Outcome { result, first: files_in("retired"), standby: files_in("c") }
    } else {
      Outcome { result, first: files_in("c"), standby: files_in("standby") }
    }
  })

  (outcome else panic("the scene ran"), was_switched)
}

test "a command keeps to one catalog, whenever and however its path is switched" with scenarios {
  set_time_limit(300s)
  switch = each(Switch.all)
  arguments = each(
    "put in new",
    "write j s in@+1 new",
    "seal j s",
    "abandon j",
    "read j s in@0",
    "get in@0",
    "verify",
  )
  var outcomes = List<Outcome>()
  loop {
    (outcome, was_switched) = run_switched(arguments, switch, outcomes.size + 1)
    outcomes.push(outcome)
    if not was_switched { break }
  }

  // The first ran wholly on the standby, and the last wholly on the first catalog.
  whole_runs = [outcomes[0], outcomes[outcomes.size - 1]]
  for outcome in outcomes {
    expect outcome.result.exit_code == 0 and whole_runs.has(outcome)
  }
}

test "a part of a catalog may be a link to another place in its folder" with scenarios {
  part: Path = each("c/catalog", "c/files", "c/incoming")
  target: Path = each("disk/moved", "/here/c/disk/moved", "../cur/disk/moved")
  with_catalog(() => {
    link("c", "cur")
    io.make_folders("c/disk")
    io.rename(part, "c/disk/moved")
    link(target, part)
    expect gens("put in new") == "in#3v1\n"
    expect gens("get in@all") + gens("verify") == "two\nnew\n"
    expect io.stat_no_follow(part)?.kind == :link
  })
}

test "a wrong name is reported before a missing catalog is" with scenarios {
  command = each(
    "get in",
    "start j in@0 in",
    "read j s in",
    "write j s in@all -",
    "lineage in",
    "mark-bad in@all",
    "restore in -",
    "release in",
  )
  with_machine(() => { expect run_command("c {command}").exit_code == 2 })
}

test "a catalog's path may end in a slash or a dot" with scenarios {
  path = each("c/", "c/.", "c/./")
  with_catalog(() => {
    expect run_command("{path} put in new") == CommandResult { stdout: "in#3v1\n" }
    expect run_command("{path} get in@0") == CommandResult { stdout: "new\n" }
  })
}

test "a feed in the catalog's folder is stored, and left where it was" with scenarios {
  path = each("c/incoming/t.csv", "c/files/t.csv")
  with_catalog(() => {
    write_file(path, "feed\n")
    expect gens("put in {path}") == "in#3v1\n"
    expect gens("get in@0") == "feed\n"
    expect read_file(path) == "feed\n"
  })
}

// Names that are close to the store's own. The first is its own in the other folder.
fn other_names(folder: Str) -> List<Text> {
  digits = name_length(folder)
  hex = "a".repeat(digits - 1)
  [
    "a".repeat(96 - digits),
    hex,
    "{hex}aa",
    "{hex}A",
    "{hex}g",
    "{hex}`",
    "{hex}:",
    " {hex}",
    "{hex[1..]}é",
    "{hex}a.csv",
    ".{hex}a",
    ".hidden",
    "0",
  ]
}

test "no command touches an entry whose name the store couldn't have given" with scenarios {
  command = each(
    "put in new",
    "put in -",  // The disk has no room for this.
    "put absent new",
    "limit in 1",
    "write night post out@+1 new",
    "restore in@0 new",
    "abandon night",
    "init",
  )
  suffix = each("", "/inside")
  paths = ["c/files", "c/incoming"].flat_map(
    folder => other_names(folder).map(name => "{folder}/{name}{suffix}")
  )
  with_open_step(() => {
    for path in paths { write_file(path, "mine\n") }
    set_free_bytes(5000)
    expect not run_command("c {command}", input: "x".repeat(6000)).stderr.contains("warning")
    for path in paths { expect read_file(path) == "mine\n" }
  })
}

test "a file that can't be read doesn't hide the others from verify" with scenarios {
  with_days(() => {
    _ = gens("put day new")
    Harm.overwritten.apply("a\nb")
    for text in ["c\n", "new\n"] { Harm.deleted.apply(text) }
    write_file("{stored_path("c\n")}/inside", "")
    expect run_command("c verify") == CommandResult {
      exit_code: 4,
      stdout: "damaged day#1v1\ndamaged day#2v1\ndamaged day#3v1\n",
      stderr: "gens: can't read day#2v1: {stored_path("c\n")}: it's a folder\n",
    }
  })
}

// The files of `with_open_step`, and their bytes.
const step_files: List<(Text, Text)> = [
  ("in#1v1", "one\n"),
  ("in#2v1", "two\n"),
  ("out#1v1", "ONE\n"),
]

test "verify names just the files that are lost, damaged or unreadable" (harms: [Harm; 3])
    with scenarios {
  with_open_step(() => {
    var expected = CommandResult {}
    for at, (file, text) in step_files {
      harm = harms[at]
      harm.apply(text)
      if harm == :unharmed { continue }
      expected.exit_code = 4
      expected.stdout.add("damaged {file}\n")
      if harm.reason.is_empty() { continue }
      expected.stderr.add("gens: can't read {file}: {stored_path(text)}: {harm.reason}\n")
    }

    expect run_command("c verify") == expected
  })
}

test "verify names every file if their folder is gone, or isn't a folder" with scenarios {
  with_catalog(() => {
    io.remove_tree("c/files")
    if each(true, false) { write_file("c/files", "") }
    outcome = run_command("c verify")
    expect (outcome.exit_code, outcome.stdout) == (4, "damaged in#1v1\ndamaged in#2v1\n")
  })
}

test "a file is called lost if its folder is gone" with scenarios {
  with_catalog(() => {
    io.remove_tree("c/files")
    expect_error("get in@all", 4, "the stored copy of in#1v1 is lost or damaged")
  })
}
