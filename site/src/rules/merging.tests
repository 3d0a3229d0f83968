import ./helpers { due, row, undated }

test "two rows for one filing become one, with the later status and all that both recorded" {
  merged = merge_rows([
    row("US 1", earlier: ["GB 1"], deadlines: [due("2027-02-01"), undated]),
    row("JP 1"),
    row("us-1", status: :granted, earlier: ["gb1", "GB 2"], deadlines: [due("2027-02-01")]),
  ])
  expect merged.keys() == ["US1", "JP1"]
  found = merged.values()[0]
  expect found.status == :granted
  expect found.earlier.map(number => number.written) == ["GB 1", "GB 2"]
  expect found.deadlines == [due("2027-02-01"), undated]
}

test "a filing that changed hands belongs to the client in its last row" {
  last = row("us-1", status: :abandoned, filed: "2023-01-01", client: "Brill")
  rows = [row("US 1", client: "Acme"), row("US 1", status: :granted, client: "Cole"), last]
  expect merge_rows(rows).values() == [last]
}

test "a blank cell erases nothing, and stays blank only if every row's is" {
  full = Filing { ..row("US 1"), kind: "Divisional" }
  blank = Filing { ..full, title: "", client: "", kind: "" }
  expect merge_rows(each([full, blank], [blank, full])).values() == [full]
  expect merge_rows([blank, blank]).values()
    == [Filing { ..blank, title: "US 1", client: "No client" }]
}

expect merge_rows([]).size == 0
