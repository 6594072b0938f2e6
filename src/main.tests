// These tests, and those in scenes/, run the real main on a simulated machine. The ones here are
// about wrong command lines and exit codes, and scenes/ has a file for each other subject.
import server/scenarios { run_command }
import ./scenes/fixtures { with_catalog, with_open_step }
import ./scenes/helpers { expect_error, gens }

// Starts with no catalog, and with some files to store.
pub fn with_machine(scene: fn()) {
  scenarios.run(
    main,
    autostart: false,
    files: [("new", "new\n"), ("long", "longer\n"), ("tape", "a\n")],
    scene,
  )
}

test "mistakes are reported, each with its exit code" with scenarios {
  with_catalog(() => {
    expect_error("put out new", 1, "there is no group out")
    expect_error("get in", 2, "in isn't a name like trades@0 or trades#3")
    expect_error("put in absent", 4, "absent: no such file or folder")
    expect_error("init", 4, "that folder already has a catalog or other files")
    expect run_command(each("c define a/b 1", "c define a 0")).exit_code == 2
    expect run_command(each("d list", "d define a 1", "d put a new")).stderr.contains("no catalog")
  })
}

test "a command for one file treats @all as a wrong command line" with scenarios {
  with_open_step(() => {
    _ = gens("limit in 1")
    for command in [
      "write night post in@all new",
      "lineage in@all",
      "mark-bad in@all",
      "restore in@all new",
      "release in@all",
    ] {
      expect_error(command, 2, "only get, start and read accept in@all")
    }

    expect run_command("--help").stdout.contains("trades@all")
  })
}

test "a wrong name is reported before a missing catalog is" with scenarios {
  command = each(
    "get in",
    "start j in@0 in",
    "read j s in",
    "write j s in@all -",
    "lineage in",
    "mark-bad in@all",
    "restore in -",
    "release in",
  )
  with_machine(() => { expect run_command("c {command}").exit_code == 2 })
}
