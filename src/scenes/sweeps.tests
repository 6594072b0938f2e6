// What the sweeps of files/ and incoming/ remove, what they leave alone, and a full disk.
import tasks
import server/scenarios { CommandResult, read_file, run_command, start_command, write_file }
import ./fixtures { with_catalog, with_open_step }
import ./helpers { expect_error, gens, incoming_count, stored_path }

// Returns how many digits the store's own names have, in files/ or in incoming/.
fn name_length(folder: Str) -> Size {
  if folder == "c/files" { 64 } else { 32 }
}

// Returns a path in files/ or incoming/ that has the form of the store's own.
fn own_path(folder: Str, digit: Str) -> Text { "{folder}/{digit.repeat(name_length(folder))}" }

// Names that are close to the store's own. The first is its own in the other folder.
fn other_names(folder: Str) -> List<Text> {
  digits = name_length(folder)
  hex = "a".repeat(digits - 1)
  [
    "a".repeat(96 - digits),
    hex,
    "{hex}aa",
    "{hex}A",
    "{hex}g",
    "{hex}`",
    "{hex}:",
    " {hex}",
    "{hex[1..]}é",
    "{hex}a.csv",
    ".{hex}a",
    ".hidden",
    "0",
  ]
}

fn stray_warning(path: Str) -> Text {
  "gens: warning: couldn't remove a spare file: \"{path}\": the folder isn't empty\n"
}

fn set_free_bytes(count: Int) {
  scenarios.main_host().edit_disk(disk => { disk.free_bytes = count })
}

test "a slow writer holds nobody up, and is swept only if it dies" with scenarios {
  with_catalog(() => {
    writer = start_command("c put in -")
    writer.type_text("slow\n")
    _ = tasks.sleep(1s)
    expect gens("put in new") == "in#3v1\n"
    expect incoming_count() == 1

    if each(true, false) {
      writer.close_input()
      expect writer.wait_for_exit(1m) == 0
      expect gens("get in@0") == "slow\n"
    } else {
      writer.signal(:kill)
      expect writer.wait_for_exit(1m) == 137
      expect gens("put in new") == "in#4v1\n"
    }

    expect incoming_count() == 0
  })
}

test "a refused write leaves nothing on the disk" with scenarios {
  with_open_step(() => {
    expect_error("write night post in@0 new", 1, "in#2v1 is sealed, and can't change")
    expect_error("write night a/b out@+1 new", 1, "a/b can't be the name of a new step")
    expect incoming_count() == 0 and read_file(stored_path("new\n")) is none
  })
}

test "a stray folder doesn't keep a file that has rolled off on the disk" with scenarios {
  with_catalog(() => {
    stray = own_path("c/files", "0")
    write_file("{stray}/a", "mine\n")
    expect run_command("c put in new")
      == CommandResult { exit_code: 0, stdout: "in#3v1\n", stderr: stray_warning(stray) }
    expect read_file(stored_path("one\n")) is none
    expect read_file("{stray}/a") == "mine\n"
  })
}

test "a sweep warns of each spare file that it can't remove, and removes the rest" with scenarios {
  folder = each("c/files", "c/incoming")
  strays = each("0", "5", "f", "0 5 f").words().map(digit => own_path(folder, digit))
  spares =
    ["1", "6", "e"].flat_map(digit => [own_path("c/files", digit), own_path("c/incoming", digit)])
  with_catalog(() => {
    for stray in strays { write_file("{stray}/a", "mine\n") }
    for spare in spares { write_file(spare, "left by a crash\n") }
    stderr = strays.map(stray => stray_warning(stray)).join("")
    expect run_command("c limit in 1") == CommandResult { exit_code: 0, stderr }
    for spare in spares + [stored_path("one\n")] { expect read_file(spare) is none }
    expect gens("verify") == ""
  })
}

test "a feed in the catalog's folder is stored, and left where it was" with scenarios {
  path = each("c/incoming/t.csv", "c/files/t.csv")
  with_catalog(() => {
    write_file(path, "feed\n")
    expect gens("put in {path}") == "in#3v1\n"
    expect gens("get in@0") == "feed\n"
    expect read_file(path) == "feed\n"
  })
}

test "no command touches an entry whose name the store couldn't have given" with scenarios {
  command = each(
    "put in new",
    "put in -",  // The disk has no room for this.
    "put absent new",
    "limit in 1",
    "write night post out@+1 new",
    "restore in@0 new",
    "abandon night",
    "init",
  )
  suffix = each("", "/inside")
  paths = ["c/files", "c/incoming"].flat_map(
    folder => other_names(folder).map(name => "{folder}/{name}{suffix}")
  )
  with_open_step(() => {
    for path in paths { write_file(path, "mine\n") }
    set_free_bytes(5000)
    expect not run_command("c {command}", input: "x".repeat(6000)).stderr.contains("warning")
    for path in paths { expect read_file(path) == "mine\n" }
  })
}

test "a file that leaves no room for the catalog doesn't stay on the disk" with scenarios {
  with_catalog(() => {
    set_free_bytes(5000)
    expect run_command("c put in -", input: "x".repeat(4990))
      == CommandResult { exit_code: 4, stderr: "gens: c/catalog: the disk is full\n" }
    _ = gens("limit in 1")
  })
}

test "a killed writer's bytes don't keep it from being run again" with scenarios {
  with_catalog(() => {
    set_free_bytes(8000)
    writer = start_command("c put in -")
    writer.type_text("x".repeat(5000))
    _ = tasks.sleep(1s)
    writer.signal(:kill)
    expect writer.wait_for_exit(1m) == 137
    expect gens("put in -", "x".repeat(5000)) == "in#3v1\n"
  })
}

test "however a write fails, a file that had room before still has" with scenarios {
  set_time_limit(300s)
  command = each("c put out -", "c write night post out@+1 -")
  size = each(8000, 9990, 12_000)  // It fits, or leaves no room for the catalog, or doesn't fit.
  with_open_step(() => {
    before = gens("list") + gens("status night")
    set_free_bytes(10_000)
    simulate(() => { _ = run_command(command, input: "x".repeat(size)) })
    if gens("list") + gens("status night") != before { return }

    // A command that was killed as it saved leaves a file that is only missed once room runs out.
    fitting = "y".repeat(8000)
    if run_command(command, input: fitting).exit_code != 0 {
      _ = run_command(command, input: fitting)
    }

    expect gens("list") + gens("status night") != before
    expect gens("verify") == ""
  })
}
