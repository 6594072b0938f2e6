// What a plan lists, and then which files it holds while it waits.
import server/scenarios {
  CommandResult, check_all_or_nothing, check_concurrent, read_file, run_command,
}
import ./fixtures {
  plan_for_bad_rates, rerun_line, supply_line, with_days, with_open_step, with_two_nights,
  with_waiting_plan,
}
import ./helpers { expect_error, gens, redo, stored_path, supply }

const plan_reads: List<Text> = ["c list", "c plan", "c verify"]

test "a plan recreates an expired file whose source survives" with scenarios {
  with_two_nights(() => {
    expect gens("plan") == ""
    taint = "bad rates#1v1\ntainted ledger#1v1\ntainted ledger#2v1\n"
    expect gens("mark-bad rates@-1") == taint + plan_for_bad_rates
    expect gens("plan") == plan_for_bad_rates
  })
}

test "a plan names the missing source for each step that it blocks" with scenarios {
  with_two_nights(() => {
    _ = gens("put in new")
    _ = gens("mark-bad rates@-1")
    stdout = """
      supply rates#1 writes rates#1v2
      blocked post1/s missing in#1v1
      blocked post2/s missing in#1v1

      """
    expect run_command("c plan") == CommandResult { exit_code: 3, stdout }
  })
}

test "a bad output is made again by its own step, even if it has rolled off" with scenarios {
  with_two_nights(() => {
    _ = gens("mark-bad 'work#1'")
    expect gens("plan").starts_with("rerun sort1/s reads in#1v1 writes work#1v2\nrerun post1/s")
  })
}

test "a plan points out an unfinished job that is using a tainted file" with scenarios {
  with_open_step(() => {
    _ = gens("mark-bad in@-1")
    expect gens("plan") == "supply in#1 writes in#1v2\nunfinished night pins in#1v1\n"
  })
}

test "an unfinished job's line names a file once, where it first comes" with scenarios {
  with_days(() => {
    _ = gens("start m day@0 day@all 'day#2'")
    expect gens("mark-bad 'day#2'").ends_with("\nunfinished m pins day#2v1\n")
    expect gens("mark-bad 'day#1'").ends_with("\nunfinished m pins day#2v1 day#1v1\n")
  })
}

test "a step that read two versions of a generation is planned to read it once" with scenarios {
  line = "rerun j/s reads day#1v2 day#2v1 writes out#1v2\n"
  with_days(() => {
    for command in ["define out 1", "start keep 'day#1'", "mark-bad 'day#1'"] { _ = gens(command) }
    _ = gens("rerun fix")
    supply("day#1", "new\n")
    _ = gens("finish fix")
    _ = run_command("c start j 'day#1v1' 'day#2' 'day#1v2' out@+1")
    for name in ["day#1v1", "day#2", "day#1v2"] { _ = run_command("c read j s '{name}'") }
    for command in ["write j s out@+1 new", "seal j s", "finish j", "finish keep"] {
      _ = gens(command)
    }

    expect gens("plan") == line
    expect gens("rerun again").ends_with("\ntodo {line}")
  })
}

test "a plan can still run after newer files have come" with scenarios {
  with_waiting_plan(() => {
    _ = gens("put in new")
    expect gens("plan") == supply_line + rerun_line
  })
}

test "a correction outlasts the rerun that was abandoned after supplying it" with scenarios {
  with_waiting_plan(() => {
    _ = gens("put rate new")
    _ = gens("rerun fix")
    supply("rate#1", "9\n")
    _ = gens("abandon fix")
    expect gens("plan") == rerun_line
    expect gens("get 'rate#1'") == "9\n"
  })
}

test "a file that the plan holds is like one that a job holds" with scenarios {
  with_waiting_plan(() => {
    _ = gens("put in new")
    _ = gens("limit in 2")
    listed = "in limit 2\n  in#2v1 4 bytes, @0\n  in#1v1 2 bytes, "
    expect gens("list").starts_with("{listed}held for the plan\n")
    expect_error("get in@-1", 1, "in@-1 doesn't exist")
    expect gens("get 'in#1'") == "5\n"
    _ = gens("start look 'in#1'")
    expect gens("list").starts_with("{listed}held by look\n")
    _ = gens("finish look")
    expect gens("list").starts_with("{listed}held for the plan\n")
  })
}

test "a file that the plan held rolls off when its rerun ends" with scenarios {
  with_waiting_plan(() => {
    _ = gens("put in new")
    _ = gens("rerun fix")
    supply("rate#1", "9\n")
    _ = redo("mon/s", "in@0 rate@0", "out")
    expect gens("get 'in#1'") == "5\n"
    _ = gens(each("finish fix", "abandon fix"))
    expect gens("get out@0") == "5\n9\n"
    expect gens("lineage 'in#1'") == "in#1v1 rolled off\nput from outside\nread by mon/s\n"
    expect read_file(stored_path("5\n")) is none
  })
}

test "a mark rolls off a file that the plan no longer reads" with scenarios {
  with_waiting_plan(() => {
    _ = gens("put in new")
    expect gens("mark-bad 'in#1'").ends_with("mon/s reads in#1v2 rate#1v2 writes out#1v2\n")
    expect_error("get 'in#1'", 1, "in#1v1 has rolled off")
    expect read_file(stored_path("5\n")) is none
  })
}

test "a plan holds the source of a file that it is to recreate" with scenarios {
  with_two_nights(() => {
    _ = gens("mark-bad rates@-1")
    for group in ["in", "work", "rates", "ledger"] {
      _ = gens("limit {group} 1")
      _ = gens("put {group} new")
    }

    expect gens("plan") == plan_for_bad_rates
    expect gens("list").lines().filter(line => line.contains("held")).join("\n") == """
        in#1v1 4 bytes, held for the plan
        rates#2v1 7 bytes, held for the plan
        work#2v1 6 bytes, held for the plan
      """
  })
}

test "a blocked step holds nothing, not even a correction" with scenarios {
  with_two_nights(() => {
    _ = gens("put in new")
    _ = gens("mark-bad rates@-1")
    _ = gens("put work new")
    _ = gens("put rates new")
    _ = gens("rerun fix --partial")
    supply("rates#1", "longer\n")
    _ = gens("finish fix")
    expect_error("get 'work#2'", 1, "work#2v1 has rolled off")
    expect_error("get 'rates#1'", 1, "rates#1v2 has rolled off")
  })
}

test "a mark that blocks a step lets go of what the plan held for it" with scenarios {
  with_two_nights(() => {
    _ = gens("put in new")
    _ = gens("put in new")
    _ = gens("mark-bad rates@0")
    _ = gens("put work new")
    expect gens("get 'work#2'") == "sort2\n"

    // The plan that is printed is the one that's left, where post2 has lost work#2 as well.
    blocked = "blocked post1/s missing in#1v1\nblocked post2/s missing in#2v1\n"
    expect gens("mark-bad 'ledger#1'").ends_with(blocked)
    expect_error("get 'work#2'", 1, "work#2v1 has rolled off")
  })
}

test "a crash leaves a held file marked and gone, or neither" with scenarios {
  set_time_limit(120s)
  with_waiting_plan(() => {
    _ = gens("put in new")
    check_all_or_nothing("c mark-bad 'in#1'", reads: plan_reads)
  })
}

test "a mark holds its plan's files before they can roll off, or is blocked" with scenarios {
  set_time_limit(120s)
  with_two_nights(() => check_concurrent("c mark-bad rates@-1", "c put in new", reads: plan_reads))
}
