// Ticking and unticking families, removing them from a sheet, and Undo.
import test_tabs { css, open_tab }
import ./helpers {
  acmes_sail, go_to_list, list_rows, open_mixed_deadlines, open_rows, reopen, shared_docket,
}

with test_tabs

test "a tick keeps its question, and a family that's ticked twice is listed once" {
  tab = open_tab("/?ask=some.CA.pending")
  tab.click("List Sand battery with helical heat exchanger")
  tab.visit("/families/DE102022129220?ask=none.JP")
  tab.click("Add to the client list")
  tab.visit("/list")
  expect tab.count(css("article")) == 1
  expect tab.texts(css(".findings strong")) == ["Pending in Canada", "Missing from Japan"]
}

test "a tick belongs to the question that it was made under" {
  tab = open_tab("/")
  box = "List Sand battery with helical heat exchanger"
  tab.click(box)
  tab.click("Add a condition")
  expect tab.is_checked(box)
  tab.type("Deadlines", "Next 90 days")
  expect not tab.is_checked(box)
}

test "a second click takes a tick back" {
  tab = open_tab("/")
  tab.click("List Sand battery with helical heat exchanger")
  tab.click("Sand battery with helical heat exchanger")
  tab.click("On the client list")
  go_to_list(tab)
  expect tab.is_visible("Nothing is on the list yet")
}

test "taking back one question's tick leaves the family's other ticks" {
  tab = open_mixed_deadlines("/?ask=some.EP")
  tab.click("List Sail")
  tab.visit("/?ask=none.JP")
  tab.click("List Sail")
  tab.click("List Sail")
  go_to_list(tab)
  tab.click("Include Sail")
  expect tab.texts(css(".findings strong")) == ["Filed in Europe"]
}

test "adding all takes only the matches, and emptying a sheet takes only its families" {
  tab = open_mixed_deadlines("/?ask=&due=next_30")
  tab.click("Add all to the client list")
  go_to_list(tab)
  expect tab.texts(css("[role=tab]")) == ["Acme (1)", "Brill (0)"]
  tab.click("Empty this sheet")
  expect tab.texts(css("[role=tab]")) == ["Brill (0)"] and tab.texts(css(".held a")) == ["Sail"]
  tab.click("Undo")
  expect tab.texts(css("[role=tab]")) == ["Acme (1)", "Brill (0)"]
  expect tab.texts(css(".held li")) == ["Brill: EP 1"]
}

test "a family stays ticked until it's off every sheet, and a new tick starts it over" {
  set_time_limit(120s)
  finder = open_mixed_deadlines("/?ask=")
  finder.click("List Sail")
  list = open_tab("/list")
  list.click("Remove Sail")
  expect list.texts(css("h1")) == ["Patent families for Brill"] and finder.is_checked("List Sail")
  finder.click("Add all to the client list")
  expect list.texts(css("[role=tab]")) == ["Acme (1)", "Brill (0)", "Cole (1)"]
  expect list.count(css(".held")) == 0

  list.click("Brill (0)")
  list.click("Remove Sail")
  expect not finder.is_checked("List Sail") and list.texts(css("nav .badge")) == ["2"]
  finder.click("List Sail")
  expect list.texts(css("[role=tab]")) == ["Acme (1)", "Brill (0)", "Cole (1)"]
  list.click("Acme (1)")
  expect list.texts(css(".held a")) == ["Sail"]
}

test "undo brings a sheet back, and keeps what another tab ticked meanwhile" {
  (first, second) = (open_tab("/"), open_tab("/"))
  first.click("List Bubble curtain for quiet pile driving")
  go_to_list(first)
  first.click("Empty this sheet")
  expect not second.is_checked("List Bubble curtain for quiet pile driving")
  second.click("List Self-feathering tidal turbine blade")
  first.click("Undo")
  expect first.count(css("article")) == 2
  first.click("Remove Self-feathering tidal turbine blade")
  expect first.texts(css("article h2")) == ["1. Bubble curtain for quiet pile driving"]
}

test "two ticks that differ only in their deadline choice outlast Undo and a new docket" {
  set_time_limit(120s)
  tab = open_rows(acmes_sail, "/?ask=none.JP")
  tab.click("List Sail")
  tab.type("Deadlines", "Missing")
  tab.click("List Sail")
  go_to_list(tab)
  tab.click("Remove Sail")
  tab.click("Undo")
  reopen(tab, [acmes_sail])
  expect tab.texts(css("article :is(h2, .findings strong)"))
    == ["1. Sail", "Missing from Japan", "A deadline is missing"]

  tab.visit("/?ask=none.JP&due=missing")
  tab.click("List Sail")
  go_to_list(tab)
  expect tab.texts(css("article :is(h2, .findings strong)")) == ["1. Sail", "Missing from Japan"]
}

test "two tabs that work on two sheets at once each undo only their own removal" {
  set_time_limit(120s)
  (acme, brill) = (list_rows(shared_docket, ask: ""), open_tab("/list?client=Brill"))
  acme.click("Include Sail")
  acme.click("Empty this sheet")
  brill.click("Include Sail")
  brill.click("Remove Sail")
  expect acme.is_visible("Nothing is on the list yet")
  acme.click("Undo")
  expect brill.texts(css("[role=tab]")) == ["Acme (2)"]
  brill.click("Undo")
  expect acme.texts(css("[role=tab]")) == ["Acme (2)", "Brill (1)"]
}

test "a double click on Empty this sheet empties one sheet, and its notice names the client" {
  set_time_limit(120s)
  tab = open_tab("/?ask=none.JP")
  tab.click("Add all to the client list")
  go_to_list(tab)
  tab.resize(1200, 800)
  tab.double_click("Empty this sheet")
  expect tab.texts(css("[role=tab]"))
    == ["Kiln & Coil (4)", "Meridian Medical (5)", "Orchard Robotics (6)"]
  expect tab.is_visible("Removed 6 families from the sheet for “Halyard Marine”.")
  expect tab.count("Undo") == 1

  // The next sheet may be printed while that notice shows.
  tab.set_printing(true)
  expect tab.screen().contains("Kiln & Coil") and not tab.screen().contains("Halyard")
}
