import ./entries { entries_for }
import ./family { families_of }
import ./filing { Filing }
import ./helpers { anything, tick_of, row, today }
import ./listing { include, remove, tick_all, tick_family }
import ./sheets { sheet_for }

// Each text is a family's numbers. The German filings are Brill's, and the rest Acme's.
fn docket(families: [Str]) -> List<Family> {
  var rows = List<Filing>()
  for at, numbers in families {
    for it in numbers.split(' ') {
      rows.push(
        row(it, earlier: ["WO {at}"], client: if it.starts_with("DE") { "Brill" } else { "Acme" })
      )
    }
  }

  families_of(rows)
}

fn ticked(numbers: Str) -> List<Tick> {
  var ticks = List<Tick>()
  tick_family(edit ticks, docket([numbers])[0], anything())
  ticks
}

// Opens the docket, and returns the first filing of each family that Acme's sheet shows.
fn open(edit ticks: List<Tick>, numbers: [Str]) -> Text {
  families = docket(numbers)
  follow(edit ticks, families)
  shown = sheet_for("Acme", entries_for(ticks, families, today)).shown
  shown.map(it => it.family.first().number.id).join(" ")
}

test "a tick goes by the filings that its family had then, and an older one by its one filing" {
  var ticks = ticked("US1 US2"), older: List<Tick> = [tick_of("US1")]
  expect open(edit ticks, ["US1 US2 US3"]) == "US1" and open(edit older, ["US1 US2"]) == "US1"
  expect open(edit ticks, ["US1", "US2", "US3"]) == "US1 US2"
  expect open(edit older, ["US1", "US2"]) == "US1"
}

test "parts that join again are the tick that they were" {
  var ticks = ticked("US1 US2 US3")
  expect open(edit ticks, ["US1", "US2"]) == "US1 US2"
  expect open(edit ticks, ["US1", "US2", "US3"]) == "US1 US2 US3" and ticks.size == 3
  expect open(edit ticks, ["US1 US2 US3"]) == "US1" and ticks == ticked("US1 US2 US3")
}

test "a filing that's away stays ticked until every part is removed" {
  (removed, left) = each((1, "US2 US3"), (2, ""))
  var ticks = ticked("US1 US2 US3")
  _ = open(edit ticks, ["US1", "US2"])
  _ = remove(edit ticks, "Acme", docket(["US1", "US2"])[..removed])
  expect open(edit ticks, ["US1", "US2", "US3"]) == left
}

test "a part's removal outlasts a join, and a new tick of another part" {
  var ticks = ticked("US1 US2")
  _ = open(edit ticks, ["US1", "US2"])
  _ = remove(edit ticks, "Acme", docket(["US1"]))
  tick_family(edit ticks, docket(["US2"])[0], anything(ignores_spent: true))
  expect open(edit ticks, ["US1 US2"]) == "US1" and open(edit ticks, ["US1", "US2"]) == "US2"
}

test "an inclusion outlasts a split, but doesn't come back with a part once it has lapsed" {
  (between, shown) = each(("US1", "US1"), ("US1 DE2", ""))
  var ticks = ticked("US1 DE1")
  include(edit ticks, "Acme", docket(["US1 DE1"])[0])
  _ = open(edit ticks, ["US1", "DE1"])
  _ = open(edit ticks, [between, "DE1"])
  expect open(edit ticks, ["US1 DE1"]) == shown
}

test "ticking several families at once is like ticking each" (
  before: List<(Bool, Bool, Bool)>,
  ignores_spent: Bool,
) {
  families = docket(["US1 DE1", "US2", "US3 DE3"])
  var ticks = ticked("US9")
  for (is_first, is_removed, ignored) in before {
    family = families[if is_first { 0 } else { 2 }]
    tick_family(edit ticks, family, anything(ignores_spent: ignored))
    if is_removed { _ = remove(edit ticks, "Brill", [family]) }
  }

  var at_once = copy ticks
  tick_all(edit at_once, families[..2], anything(ignores_spent: ignores_spent))
  for family in families[..2] {
    tick_family(edit ticks, family, anything(ignores_spent: ignores_spent))
  }

  expect at_once.sorted_by(it => it.origin) == ticks.sorted_by(it => it.origin)
}

fn notices(ticks: [Tick], numbers: [Str]) -> Text {
  lost = lost_for(ticks, docket(numbers))
  lost.map(it => "{it.name.number} {if it.is_recorded { "removed" } else { "gone" }}").join(", ")
}

test "a family has one notice for all its questions, and a part that was listed has its own" {
  var ticks = ticked("US1 US2")
  tick_family(edit ticks, docket(["US1 US2"])[0], anything(ignores_spent: true))
  expect notices(ticks, ["US2"]) == "" and notices(ticks, ["US3"]) == "US1 gone"
  _ = open(edit ticks, ["US1", "US2"])
  expect notices(ticks, ["US1"]) == "US2 gone"
  dismiss(edit ticks, lost_for(ticks, docket(["US1"]))[0].name, docket(["US1"]))
  expect open(edit ticks, ["US1", "US2"]) == "US1"
}

test "a family that's left with only a removed client's filing has a notice, until it's back" {
  var ticks = ticked("US1 DE1")
  _ = remove(edit ticks, "Brill", docket(["US1 DE1"]))
  expect open(edit ticks, ["DE1"]) == "" and notices(ticks, ["DE1"]) == "US1 removed"
  if each(false, true) { tick_family(edit ticks, docket(["DE1"])[0], anything()) }
  expect open(edit ticks, ["US1", "DE1"]) == "US1" and notices(ticks, ["US1", "DE1"]) == ""
}

test "a family that the clerk removed leaves no notice for its filings that were away" {
  var ticks = ticked("US1 US2")
  _ = open(edit ticks, ["US2"])
  _ = remove(edit ticks, "Acme", docket(["US2"]))
  expect notices(ticks, ["US2"]) == "" and open(edit ticks, ["US1 US2"]) == ""
}
