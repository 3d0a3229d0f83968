import test_tabs { BrowserTab, css, open_tab }
import ./rules/deadlines { Timing }
import ./rules/wording
import ./views/helpers { go_to_list, open_docket, open_rows }

with test_tabs

const readme: Str = embed "../../README.md"

// What's in README.md's block of this kind.
fn readme_block(kind: Str) -> Text {
  rest = readme.cut_text("```{kind}\n").1 else panic("it has that block")
  rest.cut_text("```").0
}

test "README.md's example runs as it's shown" {
  set_time_limit(120s)
  tab = open_tab("/")
  tab.click("Records")
  tab.add_file("docket.csv", "text/csv", readme_block("csv").bytes)
  tab.type(css("input[type=file]"), "docket.csv")
  tab.click("Finder")
  expect tab.texts(css("#matches .title")) == ["Folding sail"]
  expect tab.texts(css("#near-misses .title")) == ["Lifting keel"]
  tab.click("Folding sail")
  expect tab.texts(css(".node.lit .serial")) == ["US 17/204,118", "EP 22100200.1"]
  tab.click("Add to the client list")
  go_to_list(tab)
  tab.click("Copy as text")
  expect tab.copied() == readme_block("text")
}

test "an address that leads nowhere offers a new search" {
  tab = open_tab(each("/nowhere", "/?ask=some.US.grant"))
  expect tab.count(css("table")) == 0
  tab.click("Start a new search")
  expect tab.count(css("#matches table")) == 1
}

test "a link with a damaged deadline choice doesn't run a wider search" {
  tab = open_tab("/?ask=some.US&due=next_3")
  expect tab.texts(css("h1")) == ["The search in this link can't be read."]
  tab.visit("/?ask=some.US")
  expect tab.texts(css("h1")) == ["Filed in the US"] and tab.value("Deadlines") == "whenever"
}

test "on each screen that searches, a link's deadline choice is run as written, or refused" {
  set_time_limit(120s)
  screen = each("/", "/families/US63986673")
  tab = open_tab(screen)
  for timing in Timing.all {
    tab.visit("{screen}?ask=&due={timing.name}")
    asked = tab.texts(css("h1 span, .findings strong")).join("")
    expect not tab.is_visible("The search in this link can't be read.")
    expect timing == :whenever or asked.ends_with(wording.timing_phrase(timing))

    cut_short = timing.name.first_bytes(timing.name.size - 1)
    for damaged in ["{cut_short}", "{timing.name}.", timing.name.upper_ascii()] {
      tab.visit("{screen}?ask=&due={damaged}")
      expect tab.texts(css("h1")) == ["The search in this link can't be read."]
    }
  }

  for damaged in ["", "%", "%FF", "1"] {
    tab.visit("{screen}?ask=&due={damaged}")
    expect tab.texts(css("h1")) == ["The search in this link can't be read."]
  }
}

test "on each screen that searches, a link's Gaps choice is run as written, or refused" {
  set_time_limit(180s)
  screen = each("/", "/families/US63986673")
  tab = open_tab("{screen}?ask=none.JP&gaps=closing_60")
  expect tab.has_text(css("main"), "A gap is closing in 60 days")

  // It's refused even where it would be ignored.
  for query in ["none.JP&gaps=ope", "none.JP&gaps=", "none.JP&gaps", "some.US&gaps=OPEN"] {
    tab.visit("{screen}?ask={query}")
    expect tab.texts(css("h1")) == ["The search in this link can't be read."]
  }
}

test "on each screen that searches, a link's switch is run as written, or refused" {
  set_time_limit(180s)
  screen = each("/", "/families/US63285517")
  tab = open_tab("/?ask=none.US")
  tab.click("Ignore spent applications")
  expect tab.address() == "/?ask=none.US&spent=ignored"
  tab.visit("{screen}?ask=none.US&spent=ignored")
  expect tab.has_text(css("main"), "gnoring spent applications")
  tab.visit("{screen}?ask=none.US")
  expect tab.has_text(css("main"), "Missing from the US")
    and not tab.has_text(css("main"), "gnoring")

  for damaged in ["spent=ignore", "spent=ignored.", "spent=IGNORED", "spent=", "spent"] {
    tab.visit("{screen}?ask=none.US&{damaged}")
    expect tab.texts(css("h1")) == ["The search in this link can't be read."]
  }
}

test "every screen fits a phone" {
  set_time_limit(120s)
  tab = open_tab("/")
  tab.resize(390, 800)
  expect not tab.is_visible("Add a condition")
  tab.click("Change the search")
  expect tab.is_visible("Add a condition")
  expect not tab.overflows_horizontally(css("html"))
  expect not tab.overflows_horizontally(css("#matches .coverage"))
  tab.click("Add all to the client list")
  for address in ["/families/US63986673", "/list", "/records"] {
    tab.visit(address)
    expect not tab.overflows_horizontally(css("html"))
  }
}

test "random use breaks nothing" {
  set_time_limit(180s)
  tab = open_tab(each("/", "/families/US63346876"))
  tab.run_random_steps(40)
}

// Two families of both Acme's and Brill's, and two that have left the records. Acme's sheet is the
// first, and each sheet has the families at the same places.
fn list_for_two(is_included: Bool, count: Int) -> BrowserTab {
  tab = open_rows(
    "CN 8,Oar,Cole,,expired,2020-01-01,,\nCN 9,Boom,Cole,,expired,2020-01-01,,",
    "/?ask=",
  )
  if count > 1 { tab.click("Add all to the client list") }
  tab.click("Records")
  rows = List.filled_by(
    count,
    n => "US {n},Sail {n},Acme,,expired,2020-01-01,,\nDE {n},Sail {n},Brill,,expired,2021-01-01,US {n},",
  )
  open_docket(tab, rows.join("\n"))
  tab.visit("/?ask=none.JP_none.CN")
  tab.click("Add all to the client list")
  for client in if is_included { ["Acme", "Brill"][..] } else { [] } {
    tab.visit("/list?client={client}")
    for n in 0..count { tab.press_in("Include Sail {n}", "enter") }
  }

  tab
}

test "a double click on anything that removes does just what a click does" {
  set_time_limit(240s)
  (address, control, is_included, count) = each(
    ("/list", "Empty this sheet", false, 1),
    ("/list", "Remove Sail 0", false, 1),
    ("/list", "Remove Sail 0", true, 1),
    ("/list", "Remove Sail 0", false, 2),
    ("/list", "Remove Sail 0", true, 2),
    ("/list", "Dismiss Oar", false, 2),
    ("/?ask=none.JP_none.CN", "Remove condition 1", false, 1),
    ("/?ask=none.JP_none.CN", "Remove condition 2", false, 1),
    ("/?ask=none.JP_none.CN", "Clear all", false, 1),
    ("/?ask=none.JP_none.CN", "List Sail 0", false, 1),
    ("/families/US0?ask=none.JP_none.CN", "On the client list", false, 1),
    ("/records", "Go back to the sample", false, 1),
  )
  tab = list_for_two(is_included, count)
  saved =
    ["client-list", "docket"].map(key => (key, tab.stored(:local, key) else panic("it's saved")))
  tab.resize(1200, 900)
  var outcomes = List<Text>()
  for is_double in [false, true] {
    for (key, text) in saved { tab.store(:local, key, text) }
    tab.visit(address)
    if is_double { tab.double_click(control) } else { tab.click(control) }
    outcomes.push(
      "{tab.address()} {tab.stored(:local, "client-list") else ""} {tab.texts(css("h1"))}"
    )
  }

  expect outcomes[1] == outcomes[0]
}
