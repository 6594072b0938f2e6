// What `mark-bad` taints, and the warnings of it.
import server/scenarios { CommandResult, run_command }
import ./fixtures {
  with_open_step, with_recreated_file, with_rerun, with_two_nights, with_waiting_plan,
}
import ./helpers { gens }

test "a bad file taints what was made from it, before or after it was marked" with scenarios {
  with_open_step(() => {
    _ = gens("seal night post")
    expect gens("mark-bad in@-1").starts_with("bad in#1v1\ntainted out#1v1\n")
    expect gens("list") == """
      in limit 2
        in#2v1 4 bytes, @0
        in#1v1 4 bytes, bad, @-1
      out limit 1
        out#1v1 4 bytes, tainted, @0

      """

    outcome = run_command("c start day out@0 out@+1")
    expect outcome.stderr == "gens: warning: out@0 is out#1v1, which is tainted\n"
    expect run_command("c read day roll out@0")
      == CommandResult { exit_code: 0, stdout: "ONE\n", stderr: outcome.stderr }
    _ = gens("write day roll out@+1 new")
    _ = gens("seal day roll")
    expect gens("lineage out@0").starts_with("out#2v1 stored, tainted\n")
  })
}

test "a file that a job pinned and never read taints nothing" with scenarios {
  with_open_step(() => {
    _ = gens("seal night post")
    expect not gens("mark-bad in@0").contains("out#1")
  })
}

test "a bad generation taints what read it before it was recreated" with scenarios {
  with_recreated_file(() => {
    expect gens("mark-bad 'work#1'").starts_with("bad work#1v1\nbad work#1v2\ntainted ")
    expect gens("plan") == """
      rerun sort/s reads in#2v1 writes work#1v3
      rerun post/s reads work#1v3 rates#1v2 writes ledger#1v3
      rerun audit/s reads work#1v3 writes audits#1v2

      """
  })
}

test "marking one version warns of another that stays sound" with scenarios {
  (marked, other) = each(("work#1v1", "work#1v2"), ("work#1v2", "work#1v1"))
  with_recreated_file(() => {
    outcome = run_command("c mark-bad '{marked}'")
    expect outcome.exit_code == 0 and not outcome.stdout.contains("bad {other}")
    expect outcome.stderr
      == "gens: warning: {other} still counts as sound, so mark it too if it has the same fault\n"
    _ = gens("mark-bad '{other}'")
  })
}

test "marking a file warns of a rerun that is already making it again" with scenarios {
  with_rerun(() => {
    _ = gens("write fix sort1/s work@+1 new")
    expect run_command("c mark-bad 'work#1'").stderr
      == "gens: warning: the unfinished job fix is to seal work#1v2, which will count as the correction\n"
  })
}

test "a tainted file is printed with a warning" with scenarios {
  with_waiting_plan(() => {
    _ = run_command("c start tue out@0")
    expect run_command(each("c get out@0", "c read tue s out@0")) == CommandResult {
      exit_code: 0,
      stdout: "mon\n",
      stderr: "gens: warning: out@0 is out#1v1, which is tainted\n",
    }
  })
}

test "each way to print a file warns just if it's bad or tainted" with scenarios {
  set_time_limit(120s)
  (marked, tainted) = each(
    ("in#1", "in#1v1 ledger#1v1 ledger#2v1"),
    ("work#2", "work#2v1 ledger#2v1"),
    ("ledger#2", "ledger#2v1"),
  )
  names = [
    ("in@-1", "in#1v1", "one\n"),
    ("in#2", "in#2v1", "two\n"),
    ("work#2v1", "work#2v1", "sort2\n"),
    ("ledger#1", "ledger#1v1", "post1\n"),
    ("ledger@0", "ledger#2v1", "post2\n"),
  ]
  with_two_nights(() => {
    _ = gens("start j {names.map(name => "'{name.0}'").join(" ")}")
    _ = gens("mark-bad '{marked}'")
    for (name, file, stdout) in names {
      warning = "gens: warning: {name} is {file}, which is tainted\n"
      stderr = if tainted.words().has(file) { warning } else { "" }
      for command in ["get", "read j s"] {
        expect run_command("c {command} '{name}'") == CommandResult { exit_code: 0, stdout, stderr }
      }
    }
  })
}

test "a rerun's read warns of a file that was marked after it began" with scenarios {
  with_rerun(() => {
    _ = gens("mark-bad 'in#1'")
    stderr = "gens: warning: in@-1 is in#1v1, which is tainted\n"
    expect run_command("c read fix sort1/s in@-1")
      == CommandResult { exit_code: 0, stdout: "one\n", stderr }
  })
}
