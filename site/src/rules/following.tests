import ./family { families_of }
import ./filing { Filing }
import ./helpers { anything, pick_of, row, today }
import ./listing { include, remove, tick, tick_all }
import ./picks { entries_for }
import ./sheets { sheet_for }

// Each text is a family's numbers. The German filings are Brill's, and the rest Acme's.
fn docket(families: [Str]) -> List<Family> {
  var rows = List<Filing>()
  for at, numbers in families {
    for it in numbers.split(' ') {
      rows.push(
        row(it, earlier: ["WO {at}"], client: if it.starts_with("DE") { "Brill" } else { "Acme" })
      )
    }
  }

  families_of(rows)
}

fn ticked(numbers: Str) -> List<Pick> {
  var picks = List<Pick>()
  tick(edit picks, docket([numbers])[0], anything())
  picks
}

// Opens the docket, and returns the first filing of each family that Acme's sheet shows.
fn open(edit picks: List<Pick>, numbers: [Str]) -> Text {
  families = docket(numbers)
  follow(edit picks, families)
  shown = sheet_for("Acme", entries_for(picks, families, today)).shown
  shown.map(it => it.family.first().number.id).join(" ")
}

test "a tick goes by the filings that its family had then, and an older one by its one filing" {
  var picks = ticked("US1 US2"), older: List<Pick> = [pick_of("US1")]
  expect open(edit picks, ["US1 US2 US3"]) == "US1" and open(edit older, ["US1 US2"]) == "US1"
  expect open(edit picks, ["US1", "US2", "US3"]) == "US1 US2"
  expect open(edit older, ["US1", "US2"]) == "US1"
}

test "parts that join again are the tick that they were" {
  var picks = ticked("US1 US2 US3")
  expect open(edit picks, ["US1", "US2"]) == "US1 US2"
  expect open(edit picks, ["US1", "US2", "US3"]) == "US1 US2 US3" and picks.size == 3
  expect open(edit picks, ["US1 US2 US3"]) == "US1" and picks == ticked("US1 US2 US3")
}

test "a filing that's away stays ticked until every part is removed" {
  (removed, left) = each((1, "US2 US3"), (2, ""))
  var picks = ticked("US1 US2 US3")
  _ = open(edit picks, ["US1", "US2"])
  _ = remove(edit picks, "Acme", docket(["US1", "US2"])[..removed])
  expect open(edit picks, ["US1", "US2", "US3"]) == left
}

test "a part's removal outlasts a join, and a new tick of another part" {
  var picks = ticked("US1 US2")
  _ = open(edit picks, ["US1", "US2"])
  _ = remove(edit picks, "Acme", docket(["US1"]))
  tick(edit picks, docket(["US2"])[0], anything(ignores_spent: true))
  expect open(edit picks, ["US1 US2"]) == "US1" and open(edit picks, ["US1", "US2"]) == "US2"
}

test "an inclusion outlasts a split, but doesn't come back with a part once it has lapsed" {
  (between, shown) = each(("US1", "US1"), ("US1 DE2", ""))
  var picks = ticked("US1 DE1")
  include(edit picks, "Acme", docket(["US1 DE1"])[0])
  _ = open(edit picks, ["US1", "DE1"])
  _ = open(edit picks, [between, "DE1"])
  expect open(edit picks, ["US1 DE1"]) == shown
}

test "ticking several families at once is like ticking each" (
  before: List<(Bool, Bool, Bool)>,
  ignores_spent: Bool,
) {
  families = docket(["US1 DE1", "US2", "US3 DE3"])
  var picks = ticked("US9")
  for (is_first, is_removed, ignored) in before {
    family = families[if is_first { 0 } else { 2 }]
    tick(edit picks, family, anything(ignores_spent: ignored))
    if is_removed { _ = remove(edit picks, "Brill", [family]) }
  }

  var at_once = copy picks
  tick_all(edit at_once, families[..2], anything(ignores_spent: ignores_spent))
  for family in families[..2] {
    tick(edit picks, family, anything(ignores_spent: ignores_spent))
  }

  expect at_once.sorted_by(it => it.origin) == picks.sorted_by(it => it.origin)
}

fn notices(picks: [Pick], numbers: [Str]) -> Text {
  lost = lost_for(picks, docket(numbers))
  lost.map(it => "{it.name.number} {if it.is_recorded { "removed" } else { "gone" }}").join(", ")
}

test "a family has one notice for all its questions, and a part that was listed has its own" {
  var picks = ticked("US1 US2")
  tick(edit picks, docket(["US1 US2"])[0], anything(ignores_spent: true))
  expect notices(picks, ["US2"]) == "" and notices(picks, ["US3"]) == "US1 gone"
  _ = open(edit picks, ["US1", "US2"])
  expect notices(picks, ["US1"]) == "US2 gone"
  dismiss(edit picks, lost_for(picks, docket(["US1"]))[0].name, docket(["US1"]))
  expect open(edit picks, ["US1", "US2"]) == "US1"
}

test "a family that's left with only a removed client's filing has a notice, until it's back" {
  var picks = ticked("US1 DE1")
  _ = remove(edit picks, "Brill", docket(["US1 DE1"]))
  expect open(edit picks, ["DE1"]) == "" and notices(picks, ["DE1"]) == "US1 removed"
  if each(false, true) { tick(edit picks, docket(["DE1"])[0], anything()) }
  expect open(edit picks, ["US1", "DE1"]) == "US1" and notices(picks, ["US1", "DE1"]) == ""
}

test "a family that the clerk removed leaves no notice for its filings that were away" {
  var picks = ticked("US1 US2")
  _ = open(edit picks, ["US2"])
  _ = remove(edit picks, "Acme", docket(["US2"]))
  expect notices(picks, ["US2"]) == "" and open(edit picks, ["US1 US2"]) == ""
}
