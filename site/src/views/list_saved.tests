// Saved client lists: today's, those that an older page wrote, and those that can't be read.
import test_tabs { BrowserTab, css, open_tab }
import ./helpers {
  acmes_mast, acmes_sail, brills_first, go_to_list, open_docket, open_rows, reopen, shared_docket,
}

with test_tabs

const joint_sail = """
  US 63/1,Sail,Acme,Provisional,expired,2020-01-01,,
  DE 1,Sail,Brill,,pending,2020-06-01,US 63/1,
  """

// Sail is ticked under `full_query`, included on Acme's sheet, and removed from Brill's.
const full_query = "ask=none.US&due=missing&gaps=no_route&spent=ignored"
const full_list = `{"picks":[{"filing":"US631","filings":["US631","DE1"],"last_seen":{"title":"Sail","number":"US 63/1"},"conditions":"none.US","timing":"missing","gaps":"no_route","ignores_spent":true,"choices":{"acme":{"covering":{"DE1":"brill"}},"brill":"removed"}}]}`

test "a tick, an inclusion and a removal are saved under the names that every page has used" {
  set_time_limit(120s)
  tab = open_rows(joint_sail, "/?{full_query}")
  tab.click("List Sail")
  go_to_list(tab)
  tab.click("Include Sail")
  tab.click("Brill (0)")
  tab.click("Remove Sail")
  expect tab.stored(:local, "client-list") == full_list
}

test "a saved list opens with its choices, and is ticked only under its whole question" {
  set_time_limit(120s)
  tab = open_rows(joint_sail, "/list")
  tab.store(:local, "client-list", full_list)
  expect tab.texts(css("[role=tab], article h2")) == ["Acme (1)", "1. Sail"]
  expect tab.count(css(".held")) == 0
  expect tab.texts(css(".findings strong")) == [
    "Missing from the US (ignoring spent applications)",
    "A deadline is missing",
    "A gap has no route on record (ignoring spent applications)",
  ]
  tab.visit("/?{full_query}")
  expect tab.is_checked("List Sail")

  changes: List<(Text, Text)> = [
    ("&due=missing", ""), ("&gaps=no_route", ""), ("&spent=ignored", ""), ("none.US", "none.US.JP"),
  ]
  for (from, to) in changes {
    tab.visit("/families/US631?{full_query.replace(from, to)}")
    expect tab.is_visible("Add to the client list")
  }
}

// A tick as the first pages saved it. `more` has any JSON members that a later page added.
fn old_tick(filing: Str, ask: Str = "", more: Str? = none) -> Text {
  first = `"filing":"` + filing + `","conditions":"` + ask + `","timing":"whenever"`
  if more is some(members) { "\{{first},{members}}" } else { "\{{first}}" }
}

fn store_ticks(tab: BrowserTab, ticks: [Text]) {
  tab.store(:local, "client-list", `{"picks":[` + ticks.join(",") + "]}")
}

test "an old tick means Any, and so does one whose Gaps choice is ignored" {
  set_time_limit(120s)
  box = "List Kelp-seeding drone boat"
  tab = open_tab("/?ask=none.JP")
  store_ticks(tab, [old_tick("US63285517", ask: "none.JP")])
  expect tab.is_checked(box)
  tab.visit("/?ask=some.WO.pending&gaps=open")
  tab.click(box)
  tab.type("Gaps", "Any")
  expect tab.is_checked(box)
}

test "an old tick means that the switch is off" {
  box = "List Kelp-seeding drone boat"
  tab = open_tab("/?ask=none.JP")
  store_ticks(tab, [old_tick("US63285517", ask: "none.JP", more: `"gaps":"whichever"`)])
  expect tab.is_checked(box)
  tab.click("Ignore spent applications")
  expect not tab.is_checked(box)
}

test "a tick and a bookmark that have a PCT number's short form still find their family" {
  tab = open_rows("PCT/US19/26513,Sail,Acme,,pending,2020-01-01,,", "/list")
  store_ticks(tab, [old_tick("PCTUS1926513")])
  tab.visit("/families/PCTUS1926513?ask=")
  tab.click("On the client list")
  expect tab.is_visible("Add to the client list")
}

test "an older tick is named by its title if the page has seen it, or else by its filing" {
  tab = open_rows(acmes_sail, "/list")
  store_ticks(tab, [old_tick("US171"), old_tick("US9")])
  reopen(tab, [acmes_mast])
  expect tab.texts(css(".lost .row p"))
    == ["Sail is no longer in the records.", "The family of US9 is no longer in the records."]
}

test "an older tick is named when the sample comes back, and is listed again with its docket" {
  set_time_limit(120s)
  tab = open_rows(acmes_sail, "/records")
  store_ticks(tab, [old_tick("US171", ask: "none.JP")])
  tab.click("Go back to the sample")
  go_to_list(tab)
  expect tab.texts(css(".lost .row :is(p, small)"))
    == ["Sail is no longer in the records.", "Last listed as US 17/1"]
  reopen(tab, [acmes_sail])
  expect tab.texts(css("h1, article h2")) == ["Patent families for Acme", "1. Sail"]
  expect tab.count(css(".lost")) == 0
}

test "an older tick, which has no choices saved, has its shared family held back" {
  tab = open_rows(shared_docket, "/list")
  store_ticks(tab, [old_tick("US17204118")])
  expect tab.texts(css("[role=tab]")) == ["Acme (0)", "Brill (0)"]
  expect tab.texts(css(".held a")) == ["Sail"]
}

test "an inclusion that was saved without its filings has lapsed, but a removal beside it stands" {
  tab = open_rows("{acmes_sail}\n{brills_first}", "/list")
  store_ticks(tab, [
    old_tick("US171", more: `"choices":{"acme":{"included":["acme","brill"]},"brill":"removed"}`),
  ])
  expect tab.texts(css("[role=tab]")) == ["Acme (0)"]
  tab.click("Include Sail")
  expect tab.texts(css("[role=tab]")) == ["Acme (1)"]
}

test "a saved list that can't be read says so, until a tick starts a new one" {
  tab = open_tab("/")
  tab.store(:local, "client-list", "garbage")
  tab.visit("/list")
  expect tab.texts(css("h1")) == ["Your saved client list couldn't be read"]
  tab.click("Find families")
  tab.click("List Bubble curtain for quiet pile driving")
  go_to_list(tab)
  expect tab.texts(css("h1")) == ["Patent families for Halyard Marine"]
  expect tab.texts(css("article h2")) == ["1. Bubble curtain for quiet pile driving"]
}

test "a saved list that's cut short or has a damaged name never passes for an empty one" {
  set_time_limit(240s)
  tab = open_tab("/")
  tab.click("List Bubble curtain for quiet pile driving")
  go_to_list(tab)
  whole = tab.stored(:local, "client-list") else panic("a tick is saved")
  var damaged: List<Text> = ["null", "[]", "7"]
  for size in 1..whole.size by 5 { damaged.push(whole.first_bytes(size)) }
  for name in [
    "picks", "filing", "conditions", "timing", "whenever", "gaps", "whichever", "ignores_spent",
    "false",
  ] {
    damaged.push(whole.replace(name, "x{name}"))
  }

  for text in damaged {
    tab.store(:local, "client-list", text)
    tab.reload()
    expect tab.texts(css("h1")) == ["Your saved client list couldn't be read"]
  }

  tab.store(:local, "client-list", whole)
  tab.click("Empty this sheet")
  expect tab.texts(css("h1")) == ["Nothing is on the list yet"]
}

test "opening a docket doesn't hide that the saved list can't be read" {
  tab = open_tab("/records")
  tab.store(:local, "client-list", "garbage")
  tab.reload()
  open_docket(tab, shared_docket)
  tab.visit("/list")
  expect tab.texts(css("h1")) == ["Your saved client list couldn't be read"]
}
