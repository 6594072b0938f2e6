import ./names { parse_reference }

// Different sizes are enough to tell contents apart.
fn content(size: Size) -> Content { Content { size, sha256: [0; 32] } }

fn Catalog.stored_names(self) -> Text { @stored.map((file, _) => "{file}").sorted().join(" ") }

fn Catalog.meaning(self, reference: Str) -> Text { "{@resolve(parse_reference(reference))}" }

// Returns a catalog whose one group, `in`, has had `count` generations.
fn with_inputs(limit: Number, count: Size) -> Catalog {
  var catalog = Catalog.new()
  catalog.define("in", limit)
  for size in 0..count { _ = catalog.put("in", content(size)) }
  catalog
}

test "a group keeps its newest generations, up to its limit" {
  catalog = with_inputs(limit: 2, count: 3)
  expect catalog.stored_names() == "in#2v1 in#3v1"
  expect catalog.content(catalog.resolve(parse_reference("in#1"))) fails :rolled_off(_)
}

test "relative names count back from the newest generation" {
  catalog = with_inputs(limit: 2, count: 3)
  expect catalog.meaning("in@0") == "in#3v1"
  expect catalog.meaning("in@-1") == "in#2v1"
  expect catalog.meaning("in#1v1") == "in#1v1"
  expect catalog.meaning(each("in@-2", "in@+1", "in#4", "in#3v2")) fails :unknown_file(_)
  expect catalog.meaning("out@0") fails :unknown_group("out")
}

test "a lower limit rolls generations off, and a higher one doesn't bring them back" {
  var catalog = with_inputs(limit: 3, count: 3)
  catalog.set_limit("in", 1)
  catalog.set_limit("in", 3)
  expect catalog.stored_names() == "in#3v1"
  expect catalog.meaning("in@-1") fails :unknown_file(_)
}

test "a group is defined once" {
  var catalog = with_inputs(limit: 1, count: 1)
  expect catalog.define("in", 5) fails :group_exists("in")
}
