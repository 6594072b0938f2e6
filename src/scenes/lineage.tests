// What `lineage` says of a file.
import server/scenarios
import ./fixtures { with_open_step, with_recreated_file, with_two_nights }
import ./helpers { expect_error, gens }

test "a sealed output says exactly what it was made from" with scenarios {
  with_open_step(() => {
    expect_error("get out@0", 1, "out@0 doesn't exist")
    expect gens("seal night post") == "out#1v1\n"
    expect gens("get out@0") == "ONE\n"
    expect gens("lineage out@0") == "out#1v1 stored\nmade by night/post\nfrom in#1v1\n"
    expect gens("lineage in@-1") == "in#1v1 stored\nput from outside\nread by night/post\n"
    expect gens("lineage in@0") == "in#2v1 stored\nput from outside\n"
  })
}

test "a file's lineage outlives it" with scenarios {
  with_two_nights(() => {
    expect gens("lineage 'work#1'")
      == "work#1v1 rolled off\nmade by sort1/s\nfrom in#1v1\nread by post1/s\n"
  })
}

test "lineage names a step once, though its rerun read the file again" with scenarios {
  with_recreated_file(() => {
    expect gens("lineage 'in#2'") == "in#2v1 stored\nput from outside\nread by sort/s\n"
  })
}
