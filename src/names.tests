test "each form of reference is read" {
  expect parse_reference("PAY.MASTER@0") == Reference { group: "PAY.MASTER", selector: :back(0) }
  expect parse_reference("v@-2").selector == :back(2)
  expect parse_reference("v@+1").selector == :ahead(1)
  expect parse_reference("v#30").selector == :numbered(30)
  expect parse_reference("v#3v2").selector == :exact(3, 2)
  expect parse_reference("v@all").selector == :all
}

test "anything else is refused" {
  text = each(
    "",
    "a",
    "@0",
    "a@",
    "a@1",
    "a@+0",
    "a@-0",
    "a@+-1",
    "a@ALL",
    "a@-all",
    "a#all",
    "a#0",
    "a#-1",
    "a#1v",
    "a#1v0",
    "a#1@0",
    "a/b@0",
    "a b#1",
    "é@0",
    "a#9223372036854775808",
  )
  expect parse_reference(text) fails BadReference { .. }
}

test "a reference reads back as it's printed" (selector: Selector) {
  reference = Reference { group: "a-1.v", selector }
  expect parse_reference("{reference}") == reference
}

test "a file's name is a reference to it" {
  file = FileName { generation: Generation { group: "a", number: 3 }, version: 2 }
  expect parse_reference("{file}") == Reference { group: "a", selector: :exact(3, 2) }
}
