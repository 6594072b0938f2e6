// `restore` and `release`.
import server/scenarios {
  CommandResult, check_all_or_nothing, check_concurrent, read_file, run_command, write_file,
}
import /src/main { with_machine }
import ./fixtures {
  rerun_line, supply_line, with_catalog, with_recreated_file, with_two_nights, with_waiting_plan,
}
import ./helpers { Harm, expect_error, gens, incoming_count, stored_path }

const early_catalog: [u8] = embed "../samples/mid-rerun.catalog"

// in#1 has rolled off, and the file `tape` has its bytes.
fn with_archive(scene: fn()) {
  with_machine(() => {
    _ = gens("init")
    _ = gens("define in 1")
    expect gens("put in -", "a\n") == "in#1v1\n"
    expect gens("put in -", "bb\n") == "in#2v1\n"
    scene()
  })
}

const listed_newest = "in limit 1\n  in#2v1 3 bytes, @0\n"
const archive_reads: List<Text> = ["c list", "c get 'in#1'", "c verify"]

test "a file is restored under its own name, and gains no relative one" with scenarios {
  (name, source) = each(("in#1", "tape"), ("in#1v1", "-"))
  with_archive(() => {
    for _ in 0..2 {
      expect gens("restore '{name}' {source}", "a\n") == "in#1v1\n"
      expect gens("list") == "{listed_newest}  in#1v1 2 bytes, restored\n"
    }

    _ = gens("limit in 2")
    expect_error("get in@-1", 1, "in@-1 doesn't exist")
    expect gens("get 'in#1'") == "a\n"
    expect gens("lineage 'in#1'") == "in#1v1 stored\nput from outside\n"
    expect gens("put in new") == "in#3v1\n"
  })
}

test "other bytes are refused, and aren't left on the disk" with scenarios {
  input = each("b\n", "a", "a\n\n", "", "bb\n")
  with_archive(() => {
    expect run_command("c restore 'in#1' -", input: input)
      == CommandResult { exit_code: 1, stderr: "gens: those aren't the bytes of in#1v1\n" }
    expect_error("restore in@0 tape", 1, "those aren't the bytes of in#2v1")
    expect gens("list") == listed_newest
    expect incoming_count() == 0 and read_file(stored_path("a\n")) is none
  })
}

test "a file that was never sealed can't be restored" with scenarios {
  name = each("in#3", "in#4", "in#1v2", "in@-1", "in@+1")
  with_archive(() => {
    _ = gens("start j in@+1")
    _ = gens("write j s in@+1 tape")
    expect_error("restore '{name}' tape", 1, "{name} doesn't exist")
    expect_error("restore out@0 tape", 1, "there is no group out")
    expect_error("restore in tape", 2, "in isn't a name like trades@0 or trades#3")
  })
}

test "a file that rolled off under an earlier version is refused, with the reason" with scenarios {
  with_archive(() => {
    write_file("c/catalog", early_catalog)
    expect_error(
      "restore 'work#1' tape",
      1,
      "work#1v1 rolled off before checksums were kept, so it can't be checked",
    )
  })
}

test "restoring a stored file repairs it, and keeps it past its limit" with scenarios {
  with_archive(() => {
    if each(true, false) {
      write_file(stored_path("bb\n"), "bp\n")
    } else {
      Harm.deleted.apply("bb\n")
    }

    expect run_command("c verify").stdout == "damaged in#2v1\n"
    expect gens("restore in@0 -", "bb\n") == "in#2v1\n"
    expect gens("verify") == ""
    expect gens("list") == "in limit 1\n  in#2v1 3 bytes, restored, @0\n"
    _ = gens("put in new")
    expect gens("get 'in#2'") == "bb\n"
  })
}

test "restoring repairs whatever verify calls damaged" with scenarios {
  harm = each(Harm.all)
  with_catalog(() => {
    harm.apply("two\n")
    expect gens("restore in@0 -", "two\n") == "in#2v1\n"
    expect gens("verify") + gens("get in@0") == "two\n"
  })
}

test "restoring doesn't remove what is in a folder that has taken a file's place" with scenarios {
  with_catalog(() => {
    Harm.folder.apply("two\n")
    write_file("{stored_path("two\n")}/a", "mine\n")
    expect run_command("c restore in@0 -", input: "two\n").exit_code == 4
    expect read_file("{stored_path("two\n")}/a") == "mine\n"
  })
}

test "list says what else keeps a restored file" with scenarios {
  with_waiting_plan(() => {
    _ = gens("put in new")
    _ = gens("restore 'in#1' -", "5\n")
    expect gens("list").contains("\n  in#1v1 2 bytes, restored, held for the plan\n")
    _ = gens("start look 'in#1'")
    expect gens("list").contains("\n  in#1v1 2 bytes, restored, held by look\n")
  })
}

test "a bad or tainted file is restored as it was, with a warning" with scenarios {
  (group, input, listed) = each(("rate", "900\n", "bad"), ("out", "mon\n", "tainted"))
  with_waiting_plan(() => {
    _ = gens("put {group} new")
    expect run_command("c restore '{group}#1' -", input: input) == CommandResult {
      exit_code: 0,
      stdout: "{group}#1v1\n",
      stderr: "gens: warning: {group}#1 is {group}#1v1, which is tainted\n",
    }

    expect gens("list").contains("\n  {group}#1v1 4 bytes, {listed}, restored\n")
    expect gens("plan") == supply_line + rerun_line
  })
}

test "a restored file takes the place of a step that would recreate it" with scenarios {
  with_two_nights(() => {
    _ = gens("mark-bad rates@-1")
    _ = gens("put in new")
    _ = gens("restore 'work#1' -", "sort1\n")
    expect gens("plan").lines()[1] == "rerun post1/s reads work#1v1 rates#1v2 writes ledger#1v2"
    expect_error("get 'in#1'", 1, "in#1v1 has rolled off")
  })
}

test "a released file rolls off, and can be restored again" with scenarios {
  with_archive(() => {
    for _ in 0..2 {
      expect_error("restore 'in#1' new", 1, "those aren't the bytes of in#1v1")
      expect gens("restore 'in#1' tape") == "in#1v1\n"
      expect gens("restore 'in#1' tape") == "in#1v1\n"
      expect gens("release 'in#1'") == "in#1v1\n"
      expect gens("release 'in#1'") == ""
      expect gens("list") == listed_newest
      expect read_file(stored_path("a\n")) is none
    }
  })
}

test "a release needs a name that exists, and leaves a file within its limit" with scenarios {
  with_archive(() => {
    for name in ["in#3", "in#1v2", "in@-1", "in@+1"] {
      expect_error("release '{name}'", 1, "{name} doesn't exist")
    }

    expect gens("release in@0") == ""
    _ = gens("restore in@0 -", "bb\n")
    expect gens("release in@0") == "in#2v1\n"
    expect gens("list") == listed_newest
  })
}

test "a release takes nothing from a job or the plan" with scenarios {
  with_waiting_plan(() => {
    _ = gens("put in new")
    _ = gens("put out new")
    _ = gens("restore 'in#1' -", "5\n")
    _ = run_command("c restore 'out#1' -", input: "mon\n")
    _ = run_command("c start look 'out#1'")
    expect gens("release 'in#1'") + gens("release 'out#1'") == "in#1v1\nout#1v1\n"
    expect gens("list").lines().filter(line => line.contains("held")).join("\n") == """
        in#1v1 2 bytes, held for the plan
        out#1v1 4 bytes, tainted, held by look
      """
    expect gens("plan").starts_with(supply_line + rerun_line)
  })
}

test "a replaced version can be restored, and a release covers those that it names" with scenarios {
  with_recreated_file(() => {
    expect run_command("c restore 'work#1' -", input: "sort\n").stderr
      == "gens: those aren't the bytes of work#1v2\n"
    expect gens("restore 'work#1' -", "two\n") == "work#1v2\n"
    expect gens("restore 'work#1v1' -", "sort\n") == "work#1v1\n"
    expect gens("get 'work#1v1'") + gens("get 'work#1'") == "sort\ntwo\n"
    if each(true, false) {
      expect gens("release 'work#1'") == "work#1v1\nwork#1v2\n"
    } else {
      expect gens("release 'work#1v2'") == "work#1v2\n"
      expect gens("list").ends_with("@0\n  work#1v1 5 bytes, restored\n")
      expect gens("release 'work#1'") == "work#1v1\n"
    }

    expect gens("list").ends_with("work limit 1\n  work#2v1 4 bytes, @0\n")
  })
}

test "a crash leaves a restore or a release done or not done" with scenarios {
  set_time_limit(120s)
  with_archive(() => {
    is_restored = each(true, false)
    if is_restored { _ = gens("restore 'in#1' tape") }
    command = if is_restored { "c release 'in#1'" } else { "c restore 'in#1' tape" }
    check_all_or_nothing(command, reads: archive_reads)
  })
}

test "a restore or a release and another command act as if one ran after the other" with scenarios {
  set_time_limit(120s)
  first = each("c restore 'in#1' tape", "c release 'in#1'")
  second = each("c release 'in#1'", "c start j 'in#1'", "c put in tape")
  with_archive(() => {
    if each(true, false) { _ = gens("restore 'in#1' tape") }
    check_concurrent(first, second, reads: archive_reads)
  })
}
