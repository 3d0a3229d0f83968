// Families that several clients share: holding them back, including them, and lapsing.
import csv
import test_tabs { BrowserTab, css }
import ./helpers { acmes_sail, brills_first, list_rows, open_docket, reopen, shared_docket }

with test_tabs

// The sheet, its text and its CSV each have just these numbers. None of the filings has a deadline,
// so the text names them all.
fn expect_numbers(tab: BrowserTab, numbers: List<Text>) {
  tab.click("Copy as text")
  tab.click("Download CSV")
  copied = (tab.copied() else "").lines()
  download = tab.downloads().last() else panic("one was just made")
  expect tab.texts(css(".letter .serial")) == numbers
  expect copied.filter_map(it => it.strip_prefix("   Deadline missing for ").map(n => "{n}"))
    == numbers
  expect csv.rows(download.text(), ',')[1..].map(cells => cells[1]) == numbers
}

test "a shared family is held back from each sheet until it's included on that one" {
  set_time_limit(120s)
  tab = list_rows(shared_docket, ask: "")
  expect_numbers(tab, ["US 17/300,001"])
  expect tab.texts(css(".held :is(a, li)")) == ["Sail", "Brill: JP 2026-100200"]
  tab.set_printing(true)
  printed = tab.screen()
  tab.set_printing(false)
  for said in [printed, tab.copied() else "", tab.downloads()[0].text()] {
    expect said.contains("Keel") and not said.contains("Sail") and not said.contains("Brill")
  }

  tab.click("Include Sail")
  tab.reload()
  expect_numbers(tab, ["US 17/204,118", "JP 2026-100200", "US 17/300,001"])
  expect tab.count(css(".held")) == 0

  tab.click("Brill (0)")
  expect_numbers(tab, [])
  expect tab.texts(css(".held :is(a, li)")) == ["Sail", "Acme: US 17/204,118"]
  tab.click("Remove Sail")
  expect tab.texts(css("[role=tab]")) == ["Acme (2)"]
  tab.click("Finder")
  expect tab.is_checked("List Sail")
}

test "an included family goes whole to its owner, and a sold one only to its buyer" {
  set_time_limit(120s)
  tab = list_rows(
    """
      US 1,Sail,Acme,,granted,2020-01-01,,Fee @ 2021-01-01; Tax @ 2022-01-01
      EP 1,Sail,Brill,,pending,2020-06-01,US 1,
      US 2,Keel,Acme,,expired,2021-01-01,,
      US 3,Mast,Acme,,expired,2022-01-01,,
      US 3,Mast,Cole,,expired,2022-01-01,,
      """,
    ask: "",
  )
  tab.click("Include Sail")
  expect tab.texts(css("[role=tab]")) == ["Acme (2)", "Brill (0)", "Cole (1)"]
  expect tab.texts(css("article h2")) == ["1. Sail", "2. Keel"]

  tab.click("Brill (0)")
  tab.click("Include Sail")
  expect tab.texts(css("h1")) == ["Patent families for Brill"]
  expect tab.texts(css(".node .serial")) == ["US 1", "EP 1"]
  expect tab.texts(css(".dues li")).map(line => "{line.cut('(').0.trim()}")
    == ["Fee for US 1: Jan 1, 2021", "Tax for US 1: Jan 1, 2022", "Deadline missing for EP 1"]
  tab.click("Download CSV")
  expect csv.rows(tab.downloads()[0].text(), ',')[1..].map(cells => cells.join(",")) == [
    "Sail,US 1,US,Granted,2020-01-01,No,Fee: 2021-01-01; Tax: 2022-01-01,No,,",
    "Sail,EP 1,EP,Pending,2020-06-01,No,,Yes,,",
  ]
}

test "a blank client holds nothing back from a client, and its own sheet shows no client's filing" {
  tab = list_rows(shared_docket.replace("Brill", ""), title: "Sail", ask: "")
  expect tab.texts(css(".letter .serial")) == ["US 17/204,118", "JP 2026-100200"]
  tab.click("No client (0)")
  expect tab.texts(css(".held li")) == ["Acme: US 17/204,118"]
}

test "a double click on Include doesn't include the family that moves up under the pointer" {
  tab = list_rows("{shared_docket}\nJP 2,Boom,Brill,,pending,2021-01-01,US17300001,", ask: "")
  tab.resize(1200, 800)
  tab.double_click("Include Sail")
  expect tab.texts(css("article h2")) == ["1. Sail"] and tab.texts(css(".held a")) == ["Keel"]
}

const brills_second = "DE 2,Sail,Brill,,pending,2022-01-01,US 17/1,"

test "an inclusion lapses if the family gains a client, but not for a blank or a new spelling" {
  set_time_limit(120s)
  (client, held) = each(("Cole", true), ("", false), ("NO CLIENT", false), ("Acme.", false))
  tab = list_rows(shared_docket, ask: "")
  tab.click("Include Sail")
  tab.visit("/records")
  respelled = shared_docket.replace("Acme", "ACME").replace("Brill", "BRILL.")
  open_docket(tab, "CN 7,Sail,{client},,pending,2021-01-01,US17204118,\n{respelled}")
  tab.visit("/list")
  expect tab.texts(css("article h2")) == if held { ["1. Keel"] } else { ["1. Sail", "2. Keel"] }
  expect tab.texts(css(".held li"))
    == if held { ["BRILL.: JP 2026-100200", "Cole: CN 7"] } else { [] }
}

test "an inclusion that has lapsed doesn't come back when the new client goes" {
  set_time_limit(120s)
  tab = list_rows(shared_docket, ask: "")
  tab.click("Include Sail")
  tab.visit("/records")
  open_docket(tab, "{shared_docket}\nCN 7,Sail,Cole,,pending,2021-01-01,US17204118,")
  open_docket(tab, shared_docket)
  tab.visit("/list")
  expect tab.texts(css("article h2")) == ["1. Keel"] and tab.texts(css(".held a")) == ["Sail"]
}

test "an inclusion lapses for good at a further filing of another client's, and not at its own" {
  set_time_limit(120s)
  tab = list_rows("{acmes_sail}\n{brills_first}", title: "Sail")
  tab.click("Include Sail")
  reopen(tab, [acmes_sail, brills_first, "CN 1,Sail,Acme,,pending,2022-01-01,US 17/1,"])
  expect tab.texts(css(".letter .serial")) == ["US 17/1", "DE 1", "CN 1"]
  reopen(tab, [acmes_sail, brills_first, brills_second])
  expect tab.count(css("article")) == 0 and tab.texts(css(".held li")) == ["Brill: DE 1; DE 2"]
  reopen(tab, [acmes_sail, brills_first])
  expect tab.count(css("article")) == 0 and tab.texts(css(".held li")) == ["Brill: DE 1"]
}

test "an inclusion doesn't pass to a filing that takes the included one's place" {
  set_time_limit(120s)
  tab = list_rows("{acmes_sail}\n{brills_first}", title: "Sail")
  tab.click("Include Sail")
  if each(false, true) { reopen(tab, [acmes_sail]) }
  reopen(tab, [acmes_sail, brills_second])
  expect tab.count(css("article")) == 0 and tab.texts(css(".held li")) == ["Brill: DE 2"]
}
