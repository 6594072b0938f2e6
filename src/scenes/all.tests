// Which files `@all` means, to `get`, to a job and to its rerun.
import server/scenarios { check_all_or_nothing, check_concurrent, run_command }
import ./fixtures { month_status, with_days, with_open_step, with_rerun, with_waiting_plan }
import ./helpers { expect_error, gens, redo, run_job, supply }

const month_reads: List<Text> = ["c list", "c status month", "c status other"]

test "@all prints each generation, oldest first, with nothing between them" with scenarios {
  with_days(() => {
    expect gens("get day@all") == "a\nbc\n"
    for input in ["", "c\n"] { _ = gens("put day -", input) }
    expect gens("get day@all") == "a\nbc\nc\n"
  })
}

test "@all leaves out a file that is past the limit, whatever keeps it" with scenarios {
  keeper = each("plan", "start look 'in#1'", "restore 'in#1' -")
  with_waiting_plan(() => {
    _ = gens("put in new")
    _ = gens(keeper, "5\n")
    _ = gens("limit in 2")
    expect gens("get 'in#1'") == "5\n"
    expect gens("get in@all") == "new\n"
  })
}

test "@all has only the latest version of a generation, in that generation's place" with scenarios {
  with_rerun(() => {
    expect run_command("c restore 'rates#1v1' new").exit_code == 0
    expect gens("get rates@all") == "corrected\nlonger\n"
  })
}

test "@all needs a group that has a generation" with scenarios {
  with_open_step(() => {
    for command in ["get", "start month"] {
      expect_error("{command} out@all", 1, "out@all doesn't exist")
      expect_error("{command} day@all", 1, "there is no group day")
    }
  })
}

test "a job pins each file of @all, and its step is recorded as reading each" with scenarios {
  with_days(() => {
    expect gens("start month day@all") == month_status
    expect gens("read month sum day@all") == "a\nbc\n"
    expect gens("status month") == "{month_status}open sum\n  read day#1v1\n  read day#2v1\n"
  })
}

test "a restarted job's @all has the same files, which stay until it ends" with scenarios {
  with_days(() => {
    for command in ["start month day@all", "put day new", "limit day 1"] { _ = gens(command) }
    expect gens(each("restart month", "start month day@all")) == month_status
    expect gens("read month sum day@all") == "a\nbc\n"
    _ = gens("abandon month")
    expect gens("list") == "day limit 1\n  day#3v1 4 bytes, @0\n"
  })
}

test "a job may list a group's other names beside @all, and can use only its own" with scenarios {
  with_days(() => {
    expect gens("start month day@all day@0 day@+1")
      == "{month_status}pin day@0 day#2v1\npin day@+1 day#3v1\n"
    _ = gens("write month add day@+1 new")
    _ = gens("seal month add")
    expect gens("read month sum day@0") == "c\n"
    expect gens("read month sum day@all") == "a\nbc\n"
    expect gens("status month").ends_with("open sum\n  read day#2v1\n  read day#1v1\n")
    expect_error("read month sum day@-1", 1, "the job wasn't started with the name day@-1")

    _ = gens("start other day@0 day@-1 day@-2")
    expect_error("read other sum day@all", 1, "the job wasn't started with the name day@all")
  })
}

test "any file of @all taints its reader, whose rerun gets the same generations" with scenarios {
  (bad, reads, total) =
    each(("day#1", "day#1v2 day#2v1", "new\nc\n"), ("day#2", "day#1v1 day#2v2", "a\nbnew\n"))
  with_days(() => {
    _ = gens("define total 1")
    run_job("month", "day@all", "total")
    _ = gens("put day -", "too late\n")
    expect gens("mark-bad '{bad}'") == """
      bad {bad}v1
      tainted total#1v1
      supply {bad} writes {bad}v2
      rerun month/s reads {reads} writes total#1v2

      """
    _ = gens("limit day 1")
    _ = gens("rerun fix")
    supply(bad, "new\n")
    expect redo("month/s", "day@all", "total") == "total#1v2\n"
    expect gens("get total@0") == total
  })
}

test "a crash leaves all of the files of @all pinned or read, or none" with scenarios {
  set_time_limit(120s)
  command = each("c start other day@all", "c read month sum day@all")
  with_days(() => {
    _ = gens("start month day@all")
    check_all_or_nothing(command, reads: month_reads)
  })
}

test "a use of @all and another command act as if one ran after the other" with scenarios {
  set_time_limit(120s)
  first = each("c start other day@all", "c read month sum day@all")
  second = each("c put day new", "c abandon month")
  with_days(() => {
    for command in ["start month day@all", "limit day 2", "put day new"] { _ = gens(command) }
    check_concurrent(first, second, reads: month_reads)
  })
}
