import ./names { parse_reference }

// The first version of the program saved this while a night and a rerun each had an open step.
const early_catalog: [u8] = embed "samples/mid-rerun.catalog"

test "a catalog that an earlier version saved still loads, and its jobs go on" {
  var catalog = decode(early_catalog) else panic("it passes today's claims")
  expect "{catalog.seal("fix", "mon/sort")}" == "[work#1v2]"
  expect "{catalog.read("fix", "mon/post", parse_reference("in@0"))}" == "in#2v2"
  expect "{catalog.seal("tue", "post")}" == "[out#4v1]"
  expect catalog.plan().actions.map(action => catalog.history.steps[action.step].label)
    == ["mon/post", "tue/post"]
}
