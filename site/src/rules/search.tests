import ./family { families_of }
import ./helpers { day, due, row }

fn families() -> List<Family> {
  families_of([
    row("US 1", status: :granted, deadlines: [due("2029-01-01")]),
    row("EP 1", earlier: ["US 1"], deadlines: [due("2028-01-01")]),
    row("CN 1", earlier: ["US 1"], deadlines: [due("2027-01-20")]),
    row("US 2", status: :granted, client: "Brill"),
    row("EP 2", earlier: ["US 2"], deadlines: [due("2028-01-01")]),
    row("US 3", status: :granted, deadlines: [due("2029-01-01")]),
    // This family has both countries and both statuses, but the wrong way round.
    row("US 4"),
    row("EP 4", status: :granted, earlier: ["US 4"]),
  ])
}

const question = Search {
  conditions: [
    Condition { countries: ["US"], statuses: [:granted] },
    Condition { countries: ["EP"], statuses: [:pending] },
  ],
}

fn answered(search: Search) -> List<Text> {
  answer = search.answer(families(), day("2027-01-08"))
  [answer.matches, answer.unsure, answer.near_misses].map(
    it => it.map(one => "{one.id()}").join(" ")
  )
}

test "a family has to meet every condition" {
  expect answered(question) == ["US1 US2", "", "US3"]
  expect answered(Search {}) == ["US1 US2 US3 US4", "", ""]
}

test "any member's deadline counts, and a missing one is set aside" {
  expect answered(Search { ..question, timing: :next_30 }) == ["US1", "US2", ""]
  expect answered(Search { ..question, timing: :missing }) == ["US2", "", ""]
}

test "a jointly owned family is found for each of its clients" {
  expect answered(Search { ..question, client: "Brill" }) == ["US2", "", ""]
  expect answered(Search { ..question, client: "Acme" }) == ["US1 US2", "", "US3"]
}

test "a filing is highlighted for a condition or for a deadline" {
  (timing, expected) = each((Timing.whenever, 2), (Timing.next_30, 3))
  (search, first) = (Search { ..question, timing }, families()[0])
  expect first.filings.count(it => search.highlights(it, first, day("2027-01-08"))) == expected
}
