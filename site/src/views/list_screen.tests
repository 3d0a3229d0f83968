// What a sheet shows, copies and downloads. The other list_*.tests have the rest of the list.
import csv
import test_tabs { BrowserTab, css, open_tab }
import ./helpers { go_to_list, list_rows, open_docket, open_mixed_deadlines }

with test_tabs

test "each client's sheet has only that client's families, on screen, copied and downloaded" {
  set_time_limit(120s)
  tab = open_tab("/")
  tab.click("Add all to the client list")
  expect tab.is_disabled("All are on the client list") and tab.texts(css("nav .badge")) == ["7"]
  go_to_list(tab)
  expect tab.texts(css("[role=tab]"))
    == ["Halyard Marine (2)", "Kiln & Coil (1)", "Meridian Medical (2)", "Orchard Robotics (2)"]
  expect tab.texts(css("article h2"))
    == ["1. Self-feathering tidal turbine blade", "2. Bubble curtain for quiet pile driving"]
  expect tab.texts(css("article:first-of-type .dues li")) == [
    "Maintenance fee for US 18/651,929: Jan 27, 2027 (in 19 days)",
    "Deadline missing for KR 2022-7023120",
  ]
  expect tab.count(css(".node.lit")) == 5
  tab.click("Show trees")
  expect tab.count(css(".node")) == 0

  tab.click("Kiln & Coil (1)")
  tab.click("Copy as text")
  expect (tab.copied() else "").lines() == [
    "Patent families for Kiln & Coil, as of 2027-01-08",
    "The filings are made up.",
    "",
    "Gaps",
    "   Invention | Country | Outlook | Filing | Open until",
    "   Sand battery with helical heat exchanger | Japan | No route on record",
    "",
    "1. Sand battery with helical heat exchanger (4 filings)",
    "   Granted in the US: US 18/631,868 (granted).",
    "   Pending in Europe: EP 22857623.1 (pending).",
    "   Missing from Japan: No filing on record in Japan.",
    "   Gap in Japan: No route on record.",
    "   Reply to examiner for EP 22857623.1: 2027-03-24 (in 75 days)",
  ]
  tab.click("Download CSV")
  expect tab.downloads().map(file => "{file.name}: {file.text().lines().size}")
    == ["Kiln & Coil 2027-01-08.csv: 5"]
}

test "a link opens its client's sheet, however it spells the name" {
  tab = open_mixed_deadlines("/?ask=")
  tab.click("Add all to the client list")
  tab.visit("/list?client=COLE.")
  expect tab.texts(css("h1")) == ["Patent families for Cole"]
}

test "Show trees stays as it's set, from one sheet to the next" {
  tab = open_mixed_deadlines("/?ask=")
  tab.click("Add all to the client list")
  go_to_list(tab)
  tab.click("Show trees")
  tab.click("Cole (1)")
  expect tab.count(css("article")) == 1 and tab.count(css(".node")) == 0
}

// Lists some families, and checks each sheet that results.
fn expect_made_up(tab: BrowserTab, is_made_up: Bool) {
  tab.visit("/?ask=some.US.granted")
  if tab.is_visible("Add all to the client list") { tab.click("Add all to the client list") }
  go_to_list(tab)
  expect tab.count(css("[role=tab]")) > 0
  for name in tab.texts(css("[role=tab]")) {
    tab.click(name)
    tab.click("Copy as text")
    expect tab.has_text(css(".letter"), "made up") == is_made_up
    expect (tab.copied() else "").contains("made up") == is_made_up
  }
}

test "every sheet and its text say that the filings are made up exactly when they are" {
  set_time_limit(180s)
  tab = open_mixed_deadlines("/")
  expect_made_up(tab, false)

  // The sample also stands in for a saved docket that can't be read.
  tab.store(:local, "docket", each(`{"name":"","text":""}`, `{"name":"a.csv","text":"x"}`))
  expect_made_up(tab, true)
}

test "a sheet says that a European filing may cover Germany only while it's alive" {
  set_time_limit(120s)
  tab = open_tab("/?ask={each("none.DE.granted.pending", "none.DE")}")
  tab.click(css(`nav a[href^="/records"]`))
  open_docket(tab, """
    EP 1,Sail,Acme,,granted,2020-01-01,,
    EP 2,Keel,Acme,,abandoned,2020-01-01,,
    EP 3,Mast,Acme,,expired,2020-01-01,,
    EP 4,Oar,Acme,,refused,2020-01-01,,
    """)
  tab.click("Finder")
  tab.click("Add all to the client list")
  go_to_list(tab)
  expect tab.count(css("article")) == 4
  expect tab.texts(css(".letter .caution")) == ["EP 1 may cover Germany."]
}

test "every caution is on the sheet, in its text and in its CSV" {
  tab = list_rows(
    """
      PCT/US2025/012345,Sail,Acme,,pending,2025-01-01,,
      EP 1,Sail,Acme,,pending,2025-01-01,PCT/US2025/012345,
      """,
    title: "Sail",
    ask: "none.DE",
  )
  tab.click("Copy as text")
  tab.click("Download CSV")
  cautions: List<Text> = [
    "PCT/US2025/012345 is pending, and may yet reach Germany.",
    "EP 1 may cover Germany.",
  ]
  said = "Missing from Germany: No filing on record in Germany. {cautions.join(" ")}"
  expect tab.texts(css(".letter .caution")) == cautions
  expect (tab.copied() else "").lines()[7] == "   {said}"
  expect csv.rows(tab.downloads()[0].text(), ',')[1..].map(cells => cells[8]) == [said, said]
}
