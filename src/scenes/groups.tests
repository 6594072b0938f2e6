// Putting files in a group, and rolling them off.
import server/scenarios { check_all_or_nothing, check_concurrent, read_file }
import ./fixtures { with_catalog }
import ./helpers { expect_error, gens, stored_path }

const file_reads: List<Text> = ["c list", "c get in@0", "c get in@-1"]

test "a file that rolls off leaves the disk" with scenarios {
  with_catalog(() => {
    expect gens("put in new") == "in#3v1\n"
    expect gens("list") == "in limit 2\n  in#3v1 4 bytes, @0\n  in#2v1 4 bytes, @-1\n"
    expect gens("get in@-1") == "two\n"
    expect_error("get 'in#1'", 1, "in#1v1 has rolled off")
    expect read_file(stored_path("one\n")) is none
  })
}

test "a file outlives an older one with the same bytes" with scenarios {
  with_catalog(() => {
    _ = gens("put in -", "two\n")
    _ = gens("limit in 1")
    expect gens("get in@0") == "two\n"
  })
}

test "a crash leaves a change to a group done or not done" with scenarios {
  with_catalog(() => check_all_or_nothing(each("c put in new", "c limit in 1"), reads: file_reads))
}

test "two commands on a group act as if one ran after the other" with scenarios {
  first = each("c put in new", "c limit in 1", "c get in@-1", "c get in@all", "c verify")
  second = each("c put in new", "c limit in 1")
  with_catalog(() => check_concurrent(first, second, reads: file_reads))
}
