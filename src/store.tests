import ./names { parse_reference }

// The first version of the program saved this while a night and a rerun each had an open step.
const early_catalog: [u8] = embed "samples/mid-rerun.catalog"

test "a catalog that an earlier version saved still loads, and its jobs go on" {
  var catalog = decode(early_catalog) else panic("it passes today's claims")
  expect "{catalog.seal("fix", "mon/sort")}" == "[work#1v2]"
  expect "{catalog.read("fix", "mon/post", parse_reference("in@0"))}" == "[in#2v2]"
  expect "{catalog.seal("tue", "post")}" == "[out#4v1]"
  expect catalog.plan().actions.map(action => catalog.history.steps[action.step].label)
    == ["mon/post", "tue/post"]
}

test "a file can be restored if an earlier version still stored it, but not if it had rolled off" {
  var catalog = decode(early_catalog) else panic("it passes today's claims")
  kept = parse_reference("work#2")
  content = catalog.content(catalog.resolve(kept))
  _ = catalog.put("work", content)
  expect catalog.content(catalog.resolve(kept)) fails :rolled_off(_)
  expect "{catalog.restore(kept, content)}" == "work#2v1"
  expect catalog.restore(parse_reference("work#1"), content) fails :no_checksum(_)
}
