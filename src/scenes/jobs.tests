// Starting, restarting and ending a job, and the work of its steps.
import server/scenarios { check_all_or_nothing, check_concurrent, read_file }
import ./fixtures { with_catalog, with_open_step }
import ./helpers { expect_error, gens, stored_path }

const job_reads: List<Text> = ["c list", "c status night", "c lineage out@0", "c verify"]

table Rival | arguments: Str {
  write     | "c write night post out@+1 new"
  read      | "c read night post in@0"
  seal      | "c seal night post"
  restart   | "c restart night"
  abandon   | "c abandon night"
  put       | "c put out new"
}

test "a restarted job keeps its names, and holds its files until it ends" with scenarios {
  with_catalog(() => {
    status = "night running\npin in@-1 in#1v1\npin in@+1 in#3v1\n"
    expect gens("start night in@-1 in@+1") == status
    expect gens("put in new") == "in#4v1\n"
    expect gens(each("restart night", "start night in@+1 in@-1", "status night")) == status
    expect gens("list").ends_with("  in#2v1 4 bytes, @-1\n  in#1v1 4 bytes, held by night\n")
    expect gens("get 'in#1'") == "one\n"

    _ = gens("finish night")
    expect gens("jobs") == "night finished\n"
    expect read_file(stored_path("one\n")) is none
  })
}

test "a restart closes an open step, which then reads the same bytes" with scenarios {
  with_open_step(() => {
    expect gens("status night").ends_with("open post\n  read in#1v1\n  wrote out#1v1 4 bytes\n")
    _ = gens("put in new")
    _ = gens("put in new")
    expect not gens("restart night").contains("post")
    expect read_file(stored_path("ONE\n")) is none
    expect gens("read night post in@0") == "two\n"
    _ = gens("write night post out@+1 new")
    _ = gens("seal night post")
    expect gens("restart night").ends_with("sealed post\n")
    expect gens("lineage out@0") == "out#1v1 stored\nmade by night/post\nfrom in#1v1\nfrom in#2v1\n"
  })
}

test "a step that a restart closed can't be sealed, and doesn't keep its job open" with scenarios {
  with_open_step(() => {
    _ = gens("restart night")
    expect_error("seal night post", 1, "the step post has read and written nothing")
    _ = gens("finish night")
    expect gens("lineage in@-1") == "in#1v1 stored\nput from outside\n"
  })
}

test "a step's reads are kept once each, in the order first read" with scenarios {
  with_catalog(() => {
    _ = gens("start j in@0 in@-1")
    for command in ["read j s in@0", "restart j", "restart j", "read j t in@-1", "restart j"] {
      _ = gens(command)
    }

    _ = gens("read j s in@-1")
    _ = gens("read j s in@0")
    expect gens("status j").ends_with("in#1v1\nopen s\n  read in#2v1\n  read in#1v1\n")
  })
}

test "a job may read the group that it adds to, and be started twice" with scenarios {
  with_catalog(() => {
    _ = gens("define g 2")
    expect gens("put g -", "5\n") == "g#1v1\n"
    status = "mon running\npin g@0 g#1v1\npin g@+1 g#2v1\n"
    expect gens("start mon g@0 g@+1") == status
    expect gens("read mon s g@0") == "5\n"
    expect gens("start mon g@0 g@+1") == status
    expect gens("write mon s g@+1 -", "10\n") == ""
    expect gens("status mon") == "{status}open s\n  read g#1v1\n  wrote g#2v1 3 bytes\n"
  })
}

test "a step keeps its reads when a scheduler starts its job twice" with scenarios {
  with_catalog(() => {
    _ = gens("define out 1")
    status = "mon running\npin in@0 in#2v1\npin out@+1 out#1v1\n"
    expect gens("start mon in@0 out@+1") == status
    expect gens("read mon s in@0") == "two\n"
    expect gens(each("start mon in@0 out@+1", "restart mon")) == status
    expect gens("write mon s out@+1 -", "10\n") == ""
    expect gens("status mon") == "{status}open s\n  read in#2v1\n  wrote out#1v1 3 bytes\n"
    _ = gens("seal mon s")
    _ = gens("finish mon")
    expect gens("mark-bad 'in#2'") == """
      bad in#2v1
      tainted out#1v1
      supply in#2 writes in#2v2
      rerun mon/s reads in#2v2 writes out#1v2

      """
  })
}

test "a crash leaves a job's command done or not done" with scenarios {
  set_time_limit(300s)
  command = each(
    "c start day in@0 out@+1",
    "c restart night",
    "c read night check in@0",
    "c write night post out@+1 long",
    "c seal night post",
    "c abandon night",
  )
  with_open_step(() => check_all_or_nothing(command, reads: job_reads))
}

test "two commands on a job act as if one ran after the other" (first: Rival, second: Rival)
    with scenarios {
  with_open_step(() => check_concurrent(first.arguments, second.arguments, reads: job_reads))
}

test "a job pins its files before they can roll off, or sees the newer ones" with scenarios {
  commands = each(("c start j in@-1", "c put in new"), ("c put in new", "c start j in@-1"))
  with_catalog(() => check_concurrent(commands.0, commands.1, reads: [
    "c list", "c status j", "c get 'in#1'",
  ]))
}

test "jobs that start at once get their own numbers, and only one may update" with scenarios {
  job_names = each("in@+1", "in@0 in@+1")
  with_catalog(() => check_concurrent("c start a {job_names}", "c start b {job_names}", reads: [
    "c status a", "c status b",
  ]))
}
