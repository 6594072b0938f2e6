// Carrying out a plan.
import server/scenarios { check_all_or_nothing, check_concurrent }
import /src/main { with_machine }
import ./fixtures { plan_for_bad_rates, with_catalog, with_rerun, with_two_nights }
import ./helpers { expect_error, gens, redo, supply }

test "a correction is supplied as the next version, and the bad one rolls off" with scenarios {
  with_machine(() => {
    expect gens("init") + gens("define rate 1") == ""
    expect gens("put rate -", "900\n") == "rate#1v1\n"
    expect gens("mark-bad rate@0") == "bad rate#1v1\nsupply rate#1 writes rate#1v2\n"
    expect gens("rerun fix")
      == "fix running\npin rate#1 rate#1v2\ntodo supply rate#1 writes rate#1v2\n"
    supply("rate#1", "9\n")
    expect gens("lineage 'rate#1v1'") == "rate#1v1 rolled off, bad\nput from outside\n"
  })
}

test "a rerun uses the first run's names, and leaves nothing tainted" with scenarios {
  with_rerun(() => {
    _ = gens("put in new")  // This would roll off in#1, which the plan needs.
    expect redo("sort1/s", "in@-1", "work") == "work#1v2\n"
    expect redo("post1/s", "work@0 rates@0", "ledger") == "ledger#1v2\n"
    expect gens("rerun fix").ends_with("sealed post1/s\ntodo {plan_for_bad_rates.lines()[3]}\n")
    expect redo("post2/s", "work@0 rates@0 ledger@0", "ledger") == "ledger#2v2\n"
    _ = gens("finish fix")

    expect gens("get ledger@0") == "sort2\nlonger\none\ncorrected\n"
    expect gens("plan") == ""
    expect gens("list") == """
      in limit 2
        in#3v1 4 bytes, @0
        in#2v1 4 bytes, @-1
      ledger limit 2
        ledger#2v2 27 bytes, @0
        ledger#1v2 14 bytes, @-1
      rates limit 2
        rates#2v1 7 bytes, @0
        rates#1v2 10 bytes, @-1
      work limit 1
        work#2v1 6 bytes, @0

      """
    expect_error("rerun again", 1, "there is nothing to rerun")
  })
}

test "a rerun can't stray from its plan" with scenarios {
  with_rerun(() => {
    expect_error("read fix post1/s work@0", 1, "work#1v2 hasn't been sealed yet")
    expect_error("read fix post1/s 'rates#1v1'", 1, "rates#1v1 isn't one of the files of post1/s")
    expect_error("read fix sort2/s in@0", 1, "the job's plan has no step sort2/s")
    expect_error("write fix post1/s 'work#1' new", 1, "work#1v2 is an output of the step sort1/s")
    expect_error("finish fix", 1, "the step sort1/s isn't sealed")
    expect_error("rerun other", 1, "the rerun job fix is unfinished")
    _ = gens("read fix sort1/s 'in#1v1'")
    expect_error("seal fix sort1/s", 1, "the step hasn't written work#1v2")
    _ = gens("write fix post1/s ledger@+1 new")
    expect_error("seal fix post1/s", 1, "the step hasn't read work#1v2")
  })
}

test "a restarted rerun has to read its inputs again" with scenarios {
  with_rerun(() => {
    _ = gens("read fix sort1/s in@-1")
    _ = gens(each("restart fix", "rerun fix"))
    _ = gens("write fix sort1/s work@+1 new")
    expect gens("status fix").ends_with("open sort1/s\n  wrote work#1v2 4 bytes\n")
    expect_error("seal fix sort1/s", 1, "the step hasn't read in#1v1")
  })
}

test "the next plan goes on from where an abandoned rerun stopped" with scenarios {
  with_rerun(() => {
    _ = gens("abandon fix")
    expect gens("plan") == plan_for_bad_rates.lines()[1..].map(line => "{line}\n").join("")
  })
}

test "a blocked plan is only carried out on request" with scenarios {
  with_two_nights(() => {
    _ = gens("put in new")
    _ = gens("mark-bad rates@-1")
    expect_error("rerun fix", 3, "post1/s can't be rerun, because in#1v1 is missing")
    expect gens("rerun fix --partial")
      == "fix running\npin rates#1 rates#1v2\ntodo supply rates#1 writes rates#1v2\n"
    _ = gens("abandon fix")

    // An operator who has the missing file elsewhere can have the plan ask for it.
    _ = gens("mark-bad 'in#1'")
    expect gens("plan").starts_with("supply in#1 writes in#1v2\n")
  })
}

test "a crash leaves a step of a recovery done or not done" with scenarios {
  set_time_limit(300s)
  with_catalog(() => {
    _ = gens("mark-bad in@0")
    _ = gens("rerun fix")
    _ = gens("write fix 'in#2' 'in#2' new")
    command = each("c seal fix 'in#2'", "c mark-bad in@-1")
    check_all_or_nothing(command, reads: ["c plan", "c get in@0", "c verify"])
  })
}

test "a rerun and another command act as if one ran after the other" with scenarios {
  set_time_limit(120s)
  rival = each("c put in new", "c rerun other")
  with_two_nights(() => {
    _ = gens("mark-bad rates@-1")
    check_concurrent("c rerun fix", rival, reads: ["c list", "c jobs", "c plan", "c verify"])
  })
}
