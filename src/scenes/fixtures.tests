// The catalogs that tests in more than one file start from.
import /src/main { with_machine }
import ./helpers { gens, redo, run_job, supply }

// Starts with the group `in`, which is at its limit of two generations.
pub fn with_catalog(scene: fn()) {
  with_machine(() => {
    _ = gens("init")
    _ = gens("define in 2")
    _ = gens("put in -", "one\n")
    _ = gens("put in -", "two\n")
    scene()
  })
}

// The job `night` has a step `post` that has read in#1 and written out#1, and isn't sealed.
pub fn with_open_step(scene: fn()) {
  with_catalog(() => {
    _ = gens("define out 1")
    _ = gens("start night in@0 in@-1 out@+1")
    expect gens("read night post in@-1") == "one\n"
    _ = gens("write night post out@+1 -", "ONE\n")
    scene()
  })
}

// The group `day` has two generations, and the first doesn't end its last line.
pub fn with_days(scene: fn()) {
  with_machine(() => {
    expect gens("init") + gens("define day 31") == ""
    expect gens("put day -", "a\nb") == "day#1v1\n"
    expect gens("put day -", "c\n") == "day#2v1\n"
    scene()
  })
}

pub const month_status = "month running\npin day@all day#1v1\npin day@all day#2v1\n"

// mon/s made out#1 from in#1 and rate#1, whose groups keep one generation each. rate#1 is bad.
pub fn with_waiting_plan(scene: fn()) {
  with_machine(() => {
    _ = gens("init")
    for group in ["in", "rate", "out"] { _ = gens("define {group} 1") }
    _ = gens("put in -", "5\n")
    _ = gens("put rate -", "900\n")
    run_job("mon", "in@0 rate@0", "out")
    _ = gens("mark-bad 'rate#1'")
    scene()
  })
}

pub const supply_line = "supply rate#1 writes rate#1v2\n"
pub const rerun_line = "rerun mon/s reads in#1v1 rate#1v2 writes out#1v2\n"

// in#1 and in#2 were sorted into work#1 and work#2, of which only work#2 is left. Each was posted
// with the rates to the ledger, which also carries its previous generation forward.
pub fn with_two_nights(scene: fn()) {
  with_catalog(() => {
    for group in ["work 1", "rates 2", "ledger 2"] { _ = gens("define {group}") }
    _ = gens("put rates new")
    run_job("sort1", "in@-1", "work")
    run_job("post1", "work@0 rates@0", "ledger")
    _ = gens("put rates long")
    run_job("sort2", "in@0", "work")
    run_job("post2", "work@0 rates@0 ledger@0", "ledger")
    scene()
  })
}

pub const plan_for_bad_rates = """
  supply rates#1 writes rates#1v2
  recreate sort1/s reads in#1v1 writes work#1v2
  rerun post1/s reads work#1v2 rates#1v2 writes ledger#1v2
  rerun post2/s reads work#2v1 rates#2v1 ledger#1v2 writes ledger#2v2

  """

// The rerun job `fix` has begun, and has the corrected rates.
pub fn with_rerun(scene: fn()) {
  with_two_nights(() => {
    _ = gens("mark-bad rates@-1")
    expect gens("rerun fix")
      .ends_with(plan_for_bad_rates.lines().map(line => "todo {line}\n").join(""))
    supply("rates#1", "corrected\n")
    scene()
  })
}

// Both `post` and `audit` read work#1v1. It rolled off, and was recreated as work#1v2 so that
// `post` could be rerun with corrected rates.
pub fn with_recreated_file(scene: fn()) {
  with_catalog(() => {
    for group in ["work 1", "rates 1", "ledger 1", "audits 1"] { _ = gens("define {group}") }
    _ = gens("put rates new")
    run_job("sort", "in@0", "work")
    run_job("post", "work@0 rates@0", "ledger")
    run_job("audit", "work@0", "audits")
    _ = gens("put work new")
    _ = gens("mark-bad rates@0")
    _ = gens("rerun fix")
    supply("rates#1", "longer\n")
    _ = redo("sort/s", "in@0", "work")
    _ = redo("post/s", "work@0 rates@0", "ledger")
    _ = gens("finish fix")
    scene()
  })
}
