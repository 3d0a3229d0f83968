import ./family { families_of }
import ./helpers { row }

fn places(rows: [Filing]) -> List<Text> {
  Tree(families_of(rows)[0]).nodes.map(node => "{node.number.id} {node.column},{node.row}")
}

test "a parent is in the middle of its branches, even if they were filed on the same day" {
  expect places([
    row("JP 1", earlier: ["US 1"]),
    row("US 1"),
    row("EP 1", earlier: ["US 1"]),
    row("CN 1", earlier: ["US 1"]),
    row("CN 2", earlier: ["US 1", "CN 1"]),
  ]) == ["JP1 1,0", "US1 0,1", "EP1 1,1", "CN1 1,2", "CN2 2,2"]
}

test "an application that isn't in the records is drawn once" {
  expect places([row("US 1", earlier: ["FR 7"]), row("JP 1", earlier: ["fr7"])])
    == ["US1 1,0", "JP1 1,1", "FR7 0,0"]
}

type Serial = Int where 0 <= it < 8

test "however tangled the links, each is drawn and no two nodes overlap" (
  links: List<(Serial, Serial)>,
) {
  for family in families_of(links.map(((a, b)) => row("US {a}", earlier: ["US {b}"]))) {
    tree = Tree(family)
    expect tree.nodes.filter_map(node => node.filing) == family.filings
    expect Set.of(tree.nodes.map(node => (node.column, node.row))).size == tree.nodes.size
    drawn =
      tree.edges.map(it => "{tree.nodes[it.later].number.id} {tree.nodes[it.earlier].number.id}")
    own = links.filter(((a, b)) => a != b and family.has("US{a}"))
    expect Set.of(drawn) == Set.of(own.map(((a, b)) => "US{a} US{b}"))
  }
}

test "without a loop, every link runs from left to right" (links: List<(Serial, Serial)>) {
  for family in families_of(links.map(((a, b)) => row("US {max(a, b)}", earlier: [
    "US {min(a, b)}",
  ]))) {
    tree = Tree(family)
    expect tree.edges.all(edge => tree.nodes[edge.earlier].column < tree.nodes[edge.later].column)
  }
}
