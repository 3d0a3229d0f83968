test "a Gaps choice reads back, and is refused wherever it's cut" (choice: GapChoice) {
  expect read_link("none.JP", "whenever", choice.name, "counted", "")?.gaps == choice
  for size in 0..choice.name.size {
    expect read_link("none.JP", "whenever", choice.name.first_bytes(size), "counted", "") is none
  }
}

test "the switch reads back, and is refused wherever it's cut" (ignores_spent: Bool) {
  spent = write_switch(ignores_spent)
  expect read_link("", "whenever", "whichever", spent, "") == Search { ignores_spent }
  for size in 0..spent.size {
    expect read_link("", "whenever", "whichever", spent.first_bytes(size), "") is none
  }
}
