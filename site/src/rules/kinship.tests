fn linked(pairs: [(Str, Str)]) -> Kinship {
  Kinship(pairs.map(((later, earlier)) => Link { later, earlier }))
}

test "a late link joins two groups that were apart" {
  kinship = linked([("b", "a"), ("d", "c"), ("f", "e"), ("d", "b")])
  expect kinship.head(each("b", "c", "d")) == kinship.head("a")
  expect kinship.head("e") == kinship.head("f") and kinship.head("e") != kinship.head("a")
}

test "a loop of links, or a link to itself, does no harm" {
  kinship = linked([("a", "b"), ("b", "a"), ("c", "c")])
  expect kinship.head("a") == kinship.head("b") and kinship.head("c") == "c"
}
