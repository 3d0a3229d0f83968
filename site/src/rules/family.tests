import ./helpers { row }

fn grouped(rows: [Filing]) -> List<Text> {
  families_of(rows).map(family => family.filings.map(it => it.number.id).join(" "))
}

test "a chain is followed whatever the order of its rows, and the earliest filing comes first" {
  expect grouped([
    row("JP 1", earlier: ["PCT 1"], filed: "2023-01-01"),
    row("CN 9", filed: "2025-01-01"),
    row("US 1", filed: "2021-01-01"),
    row("PCT 1", earlier: ["us1"], filed: "2022-01-01"),
  ]) == ["US1 PCT1 JP1", "CN9"]
}

test "a filing with two earlier applications joins their families" {
  expect grouped([row("US 1"), row("GB 1"), row("EP 1", earlier: ["US 1", "GB 1"])])
    == ["US1 GB1 EP1"]
}

test "an application that isn't in the records joins those that link to it, and isn't counted" {
  expect grouped([row("US 1", earlier: ["FR 7"]), row("JP 1", earlier: ["FR 7"])]) == ["US1 JP1"]
}

test "a repeated row is counted once, and the links of both rows are followed" {
  expect grouped([
    row("US 1"),
    row("GB 1"),
    row("EP 1", earlier: ["US 1"]),
    row("EP-1", earlier: ["GB 1"]),
  ]) == ["US1 GB1 EP1"]
}

test "the same digits in two countries are two filings" {
  expect grouped([row("US 1"), row("JP 1")]) == ["US1", "JP1"]
}

test "a link that's spelled differently from its row isn't called unrecorded" {
  families = families_of([row("US 1"), row("EP 1", earlier: ["us-1", "FR 7"])])
  expect families[0].unrecorded().map(number => number.id) == ["FR7"]
}

expect grouped([]).is_empty()
