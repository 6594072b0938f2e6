// Making the catalog's folder, reaching it by links, and switching to a standby.
import io
import sim
import server/scenarios { CommandResult, check_all_or_nothing, read_file, run_command, write_file }
import /src/main { with_machine }
import ./fixtures { with_catalog }
import ./helpers { expect_error, gens, link }

// The ways in which a path that led to c can come to lead to standby.
table Switch  | path: Str {
  last_link   | "cur"
  middle_link | "cur/files/.."
  linked_link | "via"
  rename      | "c"
}

fn Switch.apply(self) {
  if self == :rename {
    io.rename("c", "retired")
    io.rename("standby", "c")
  } else {
    link("standby", "cur")
  }
}

data Outcome { result: CommandResult, first: Map<Text, List<u8>>, standby: Map<Text, List<u8>> }

// Returns all the files in a folder and below it.
fn files_in(folder: Path) -> Map<Text, List<u8>> {
  top = io.Folder.open_to_read(folder)
  files = top.walk(enter: _ => true).filter(entry => entry.stat.kind == :file)
  Map.of(files, file => (copy file.name, top.read(file.name)))
}

// Runs a command, and switches its path just before one of its file operations, if it has that
// many. The two catalogs have the same names, and different bytes.
fn run_switched(arguments: Str, switch: Switch, operation: Int) -> (Outcome, Bool) {
  var outcome: Outcome? = none, was_switched = false
  with_machine(() => {
    setup = ["init", "define in 1", "put in -", "start j in@0 in@+1", "write j s in@+1 -"]
    for command in setup.flat_map(words => ["c {words}", "standby {words}"]) {
      expect run_command(command, input: command).exit_code == 0
    }

    link("c", "cur")
    link("cur", "via")
    (result, switched) = sim.pause_at_file_operation(
      operation,
      1m,
      () => run_command("{switch.path} {arguments}"),
      _ => switch.apply(),
    )

    was_switched = switched is not none
    outcome = if was_switched and switch == :rename {
      Outcome { result, first: files_in("retired"), standby: files_in("c") }
    } else {
      Outcome { result, first: files_in("c"), standby: files_in("standby") }
    }
  })

  (outcome else panic("the scene ran"), was_switched)
}

test "init leaves alone a folder that has other files" with scenarios {
  path = each("c/files/letter", "c/incoming/letter")
  with_machine(() => {
    write_file(path, "mine\n")
    expect_error("init", 4, "that folder already has a catalog or other files")
    expect run_command(each("c define in 1", "c put in -")).stderr.contains("no catalog")
    expect read_file(path) == "mine\n"
  })
}

test "a crash leaves a catalog made or not made" with scenarios {
  with_machine(() => check_all_or_nothing("c init", reads: ["c list"]))
}

test "a catalog's path may end in a slash or a dot" with scenarios {
  path = each("c/", "c/.", "c/./")
  with_catalog(() => {
    expect run_command("{path} put in new") == CommandResult { stdout: "in#3v1\n" }
    expect run_command("{path} get in@0") == CommandResult { stdout: "new\n" }
  })
}

test "a part of a catalog may be a link to another place in its folder" with scenarios {
  part: Path = each("c/catalog", "c/files", "c/incoming")
  target: Path = each("disk/moved", "/here/c/disk/moved", "../cur/disk/moved")
  with_catalog(() => {
    link("c", "cur")
    io.make_folders("c/disk")
    io.rename(part, "c/disk/moved")
    link(target, part)
    expect gens("put in new") == "in#3v1\n"
    expect gens("get in@all") + gens("verify") == "two\nnew\n"
    expect io.stat_no_follow(part)?.kind == :link
  })
}

test "switching a link during a put leaves the standby catalog alone" with scenarios {
  operation = each(1..=80)
  with_catalog(() => {
    for command in ["init", "define h 3", "put h long"] { _ = run_command("standby {command}") }
    link("c", "cur")
    (_, switched) = sim.pause_at_file_operation(
      operation,
      1m,
      () => run_command("cur put in new"),
      _ => link("standby", "cur"),
    )

    if operation == 80 { expect switched is none }  // So no operation was left out.
    expect run_command("standby get h@0") == CommandResult { stdout: "longer\n" }
  })
}

test "a command keeps to one catalog, whenever and however its path is switched" with scenarios {
  set_time_limit(300s)
  switch = each(Switch.all)
  arguments = each(
    "put in new",
    "write j s in@+1 new",
    "seal j s",
    "abandon j",
    "read j s in@0",
    "get in@0",
    "verify",
  )
  var outcomes = List<Outcome>()
  loop {
    (outcome, was_switched) = run_switched(arguments, switch, outcomes.size + 1)
    outcomes.push(outcome)
    if not was_switched { break }
  }

  // The first ran wholly on the standby, and the last wholly on the first catalog.
  whole_runs = [outcomes[0], outcomes[outcomes.size - 1]]
  for outcome in outcomes {
    expect outcome.result.exit_code == 0 and whole_runs.has(outcome)
  }
}
