type Place = us | ep | jp | za

test "conditions read back as they were written" (
  ticks: List<(Quantifier, List<(Place, Bool)>, List<(Status, Bool)>)>,
) {
  var conditions = List<Condition>()
  for (quantifier, places, statuses) in ticks {
    var condition = Condition { quantifier }
    for (place, is_ticked) in places {
      condition = condition.with_country(place.name.upper_ascii(), is_ticked)
    }

    for (status, is_ticked) in statuses { condition = condition.with_status(status, is_ticked) }
    conditions.push(condition)
  }

  expect read_conditions(write_conditions(conditions)) == conditions
}

test "a damaged address is refused whole" {
  expect read_conditions(each("some.US.grant", "some.US_no", "US", "some.", "none.EU")) is none
}

expect read_conditions("some.JP.US.JP") == read_conditions("some.US.JP")

test "a Gaps choice reads back, and is refused wherever it's cut" (choice: GapChoice) {
  expect read_link("none.JP", "whenever", choice.name, "counted", "")?.gaps == choice
  for size in 0..choice.name.size {
    expect read_link("none.JP", "whenever", choice.name.first_bytes(size), "counted", "") is none
  }
}

test "the switch reads back, and is refused wherever it's cut" (ignores_spent: Bool) {
  spent = write_spent(Search { ignores_spent })
  expect read_link("", "whenever", "whichever", spent, "") == Search { ignores_spent }
  for size in 0..spent.size {
    expect read_link("", "whenever", "whichever", spent.first_bytes(size), "") is none
  }
}
