import ./helpers { row }

fn family() -> List<Filing> {
  [
    row("US 1", status: :granted),
    row("US 2", status: :abandoned),
    row("JP 1"),
    row("EP 1", status: :granted),
  ]
}

fn holds(quantifier: Quantifier, countries: List<Country>, statuses: List<Status>) -> Bool {
  Condition { quantifier, countries, statuses }.is_met(family())
}

test "a grant in one country and a filing in another aren't a grant in the other" {
  expect holds(:some_of, ["US"], [:granted])
  expect not holds(:some_of, ["JP"], [:granted])
  expect holds(:none_of, ["JP"], [:granted])
}

test "some needs only one of the ticked countries and statuses" {
  expect holds(:some_of, ["CN", "JP"], [:granted, :pending])
  expect not holds(:none_of, ["CN", "JP"], [])
}

test "all is about the filings in the ticked countries, and needs one in each" {
  expect holds(:all_of, ["EP"], [:granted])
  expect not holds(:all_of, ["US"], [:granted])
  expect not holds(:all_of, ["EP", "CN"], [:granted])
  expect holds(:all_of, ["US", "JP"], [])
  expect not holds(:all_of, [], [:granted, :pending])
  expect holds(:all_of, [], [:granted, :pending, :abandoned])
}

test "a blank condition rules nothing out" {
  expect holds(each(Quantifier.some_of, :all_of, :none_of), [], [])
}
