import ./helpers { search_of }

type Place = us | ep | jp | za

test "conditions read back as they were written" (
  ticks: List<(Quantifier, List<(Place, Bool)>, List<(Status, Bool)>)>,
) {
  var conditions = List<Condition>()
  for (quantifier, places, statuses) in ticks {
    var condition = Condition { quantifier }
    for (place, is_ticked) in places {
      condition = condition.with_country(place.name.upper_ascii(), is_ticked)
    }

    for (status, is_ticked) in statuses { condition = condition.with_status(status, is_ticked) }
    conditions.push(condition)
  }

  expect read_conditions(write_conditions(conditions)) == conditions
}

test "a damaged address is refused whole" {
  expect read_conditions(each("some.US.grant", "some.US_no", "US", "some.", "none.EU")) is none
}

expect read_conditions("some.JP.US.JP") == read_conditions("some.US.JP")

test "a question gives back every part of its search" (
  timing: Timing,
  gaps: GapChoice,
  ignores_spent: Bool,
) {
  conditions = [Condition { quantifier: :none_of, countries: ["JP"] }]
  search = Search { conditions, timing, gaps, client: "Acme", ignores_spent }
  expect Question(search).search(client: "Acme") == search
}

test "the client, a blank condition and an idle Gaps choice are no part of a question" {
  plain = search_of("some.US")
  expect Question(Search { ..plain, client: "Acme" }) == Question(plain)
  expect Question(search_of("some.US_none", gaps: :open)) == Question(plain)
}
