// Damage on the disk: what other commands do about it, and then what `verify` says.
import io
import server/scenarios { CommandResult, read_file, read_file_bytes, run_command, write_file }
import ./fixtures { with_catalog, with_days, with_open_step }
import ./helpers { Harm, expect_error, gens, stored_path }

// The files of `with_open_step`, and their bytes.
const step_files: List<(Text, Text)> = [
  ("in#1v1", "one\n"),
  ("in#2v1", "two\n"),
  ("out#1v1", "ONE\n"),
]

test "a damaged catalog is refused, and no file is swept" (position: u16, cuts: Bool)
    with scenarios {
  with_catalog(() => {
    var saved = read_file_bytes("c/catalog") else panic("it was saved")
    at = Int(position) % saved.size
    if cuts { saved.truncate(at) } else { saved[at] ^= 1 }
    write_file("c/catalog", saved)
    expect_error(
      "limit in 1",
      4,
      "the catalog is damaged, or is from a later version of this program",
    )
    expect read_file(stored_path("one\n")) == "one\n"
  })
}

test "a damaged file is never printed" with scenarios {
  with_catalog(() => {
    write_file(stored_path("two\n"), each("twp\n", "two", ""))
    expect_error("get in@0", 4, "the stored copy of in#2v1 is lost or damaged")
  })
}

test "@all prints nothing if any of its files is damaged" with scenarios {
  with_days(() => {
    write_file(stored_path("c\n"), "d\n")
    _ = gens("start month day@all")
    for command in ["get", "read month sum"] {
      expect_error("{command} day@all", 4, "the stored copy of day#2v1 is lost or damaged")
    }
  })
}

test "a file is called lost if its folder is gone" with scenarios {
  with_catalog(() => {
    io.remove_tree("c/files")
    expect_error("get in@all", 4, "the stored copy of in#1v1 is lost or damaged")
  })
}

test "a read is recorded even if the file then can't be printed" with scenarios {
  with_open_step(() => {
    write_file(stored_path("two\n"), "twp\n")
    expect_error("read night post in@0", 4, "the stored copy of in#2v1 is lost or damaged")
    expect gens("status night").contains("  read in#2v1\n")
  })
}

test "a read of a lost file isn't recorded" with scenarios {
  with_open_step(() => {
    status = gens("status night")
    Harm.deleted.apply("two\n")
    expect_error("read night post in@0", 4, "the stored copy of in#2v1 is lost or damaged")
    expect gens("status night") == status
  })
}

test "verify names each damaged file, sealed or not" with scenarios {
  with_open_step(() => {
    expect gens("verify") == ""
    write_file(stored_path("one\n"), "")
    write_file(stored_path("ONE\n"), "0NE\n")
    expect run_command("c verify")
      == CommandResult { exit_code: 4, stdout: "damaged in#1v1\ndamaged out#1v1\n" }
  })
}

test "a file that can't be read doesn't hide the others from verify" with scenarios {
  with_days(() => {
    _ = gens("put day new")
    Harm.overwritten.apply("a\nb")
    for text in ["c\n", "new\n"] { Harm.deleted.apply(text) }
    write_file("{stored_path("c\n")}/inside", "")
    expect run_command("c verify") == CommandResult {
      exit_code: 4,
      stdout: "damaged day#1v1\ndamaged day#2v1\ndamaged day#3v1\n",
      stderr: "gens: can't read day#2v1: {stored_path("c\n")}: it's a folder\n",
    }
  })
}

test "verify names just the files that are lost, damaged or unreadable" (harms: [Harm; 3])
    with scenarios {
  with_open_step(() => {
    var expected = CommandResult {}
    for at, (file, text) in step_files {
      harm = harms[at]
      harm.apply(text)
      if harm == :unharmed { continue }
      expected.exit_code = 4
      expected.stdout.add("damaged {file}\n")
      if harm.reason.is_empty() { continue }
      expected.stderr.add("gens: can't read {file}: {stored_path(text)}: {harm.reason}\n")
    }

    expect run_command("c verify") == expected
  })
}

test "verify names every file if their folder is gone, or isn't a folder" with scenarios {
  with_catalog(() => {
    io.remove_tree("c/files")
    if each(true, false) { write_file("c/files", "") }
    outcome = run_command("c verify")
    expect (outcome.exit_code, outcome.stdout) == (4, "damaged in#1v1\ndamaged in#2v1\n")
  })
}
