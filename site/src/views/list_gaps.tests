// A sheet's gaps, in its table, its entries and its exports.
import csv
import test_tabs { BrowserTab, css, open_tab }
import ./helpers { go_to_list, in_days, list_rows, open_rows }

with test_tabs

fn gap_column(tab: BrowserTab, at: Int) -> List<Text> {
  tab.texts(css(".gap-table tbody tr > :nth-child({at})"))
}

// The rows of the copied text's table, each cut to its invention, country and outlook.
fn copied_gaps(tab: BrowserTab) -> List<Text> {
  tab.click("Copy as text")
  lines = (tab.copied() else "").lines().filter(line => line.contains(" | "))
  lines[1..].map(line => line.trim().split_text(" | ").list()[..3].join(", "))
}

test "a sheet's table has all its gaps, on screen and on paper, and a sheet with none has no table" {
  set_time_limit(120s)
  tab = open_tab("/?ask=some.US&client=Kiln+%26+Coil")
  tab.click("Add all to the client list")
  go_to_list(tab)
  expect tab.count(css("article")) > 0 and tab.count(css(".gap-table")) == 0

  tab.visit("/?ask=none.AR.BR.CL.CO.EG.ID.IL.MX.MY.NZ.PE.PH.SG.TH.TW.VN.ZA&client=Kiln+%26+Coil")
  tab.click("Add all to the client list")
  go_to_list(tab)
  expect gap_column(tab, 1).size == 6 * 17
  tab.set_printing(true)
  expect gap_column(tab, 1).size == 6 * 17
}

test "a held-back family's gap is in no table, text or CSV until it's included" {
  set_time_limit(120s)
  tab = list_rows("""
    US 1,Keel,Acme,,granted,{in_days(-731)},,
    PCT 2,Sail,Acme,,pending,{in_days(-730)},,Enter national phase @ {in_days(20)}
    CN 3,Sail,Brill,,pending,{in_days(-730)},PCT 2,
    """)
  tab.click("Download CSV")
  expect gap_column(tab, 1) == ["Keel"] and copied_gaps(tab) == ["Keel, Japan, No route on record"]
  expect csv.rows(tab.downloads()[0].text(), ',')[1..].map(cells => cells[9])
    == ["Gap in Japan: No route on record."]

  tab.click("Include Sail")
  expect gap_column(tab, 1) == ["Sail", "Keel"]
  expect gap_column(tab, 3) == ["Open", "No route on record"]
  expect copied_gaps(tab) == ["Sail, Japan, Open", "Keel, Japan, No route on record"]
}

fn expect_halyards_gaps(tab: BrowserTab) {
  titles: List<Text> = [
    "Kelp-seeding drone boat",
    "Ice-shedding deck coating",
    "Wave-powered desalination buoy",
    "Self-feathering tidal turbine blade",
    "Folding wing sail for cargo ships",
    "Bubble curtain for quiet pile driving",
  ]
  outlooks = List.filled_by(6, at => "{if at < 2 { "Open" } else { "No route on record" }}")
  expect gap_column(tab, 1) == titles and gap_column(tab, 3) == outlooks
  expect gap_column(tab, 2) == List.filled(6, "Japan")
  expect gap_column(tab, 4).join("|") == "PCT/US2025/033564|GB 2612365.3||||"
  expect gap_column(tab, 5).join("|") == "Feb 19, 2027 (in 42 days)|Mar 16, 2027 (in 67 days)||||"
  expect copied_gaps(tab) == List.filled_by(6, at => "{titles[at]}, Japan, {outlooks[at]}")
  expect tab.texts(css(".node.lit .serial")) == ["PCT/US2025/033564"]

  tab.click("Download CSV")
  download = tab.downloads().last() else panic("one was just made")
  expect csv.rows(download.text(), ',')[1..].map(cells => cells[1]).sorted()
    == tab.texts(css(".node:not(.unrecorded) .serial")).sorted()
}

test "a family that's ticked again under a Gaps choice has its gap in the table once" {
  set_time_limit(120s)
  tab = open_tab("/?ask=none.JP")
  tab.click("Add all to the client list")
  tab.type("Gaps", "Open")
  link = tab.address()
  expect not tab.is_checked("List Kelp-seeding drone boat")
  tab.click("List Kelp-seeding drone boat")
  go_to_list(tab)
  expect_halyards_gaps(tab)
  tab.reload()
  expect_halyards_gaps(tab)
  tab.visit(link.replace("gaps=open", "gaps=op"))
  expect tab.texts(css("h1")) == ["The search in this link can't be read."]
}

fn expect_boats_answers(tab: BrowserTab) {
  route = "National phase of PCT/US2025/033564: 2027-02-19."
  findings: List<Text> = [
    "Missing from the US (ignoring spent applications): US 63/285,517 (spent, so ignored). PCT/US2025/033564 is pending, and may yet reach the US.",
    "Missing from Japan: No filing on record in Japan. PCT/US2025/033564 is pending, and may yet reach Japan.",
  ]
  gaps: List<Text> = [
    "Gap in the US: Open until 2027-02-19. US 63/285,517 is spent, so this gap ignores it. {route}",
    "Gap in Japan: Open until 2027-02-19. {route}",
  ]
  us = "the US (ignoring spent US 63/285,517)"
  expect gap_column(tab, 2) == [us, "Japan"] and gap_column(tab, 3) == ["Open", "Open"]
  expect gap_column(tab, 5) == List.filled(2, "Feb 19, 2027 (in 42 days)")
  expect tab.texts(css(".findings :is(strong, p:not(.caution))")) == [
    "Missing from the US (ignoring spent applications)",
    "US 63/285,517 (spent, so ignored)",
    "Missing from Japan",
    "No filing on record in Japan",
  ]

  expect copied_gaps(tab) == [us, "Japan"].map(it => "Kelp-seeding drone boat, {it}, Open")
  expect (tab.copied() else "").lines()[9..13].map(line => "{line.trim()}") == findings + gaps
  tab.click("Download CSV")
  download = tab.downloads().last() else panic("one was just made")
  expect csv.rows(download.text(), ',')[1][8..] == [findings.join(" "), gaps.join(" ")]
}

test "a sheet says which of a family's answers ignore spent applications" {
  set_time_limit(120s)
  tab = open_tab("/?ask=none.US&spent=ignored")
  tab.click("List Kelp-seeding drone boat")
  tab.visit("/?ask=none.JP")
  tab.click("List Kelp-seeding drone boat")
  go_to_list(tab)
  expect tab.texts(css("h1")) == ["Patent families for Halyard Marine"]
  expect_boats_answers(tab)
  tab.reload()
  expect_boats_answers(tab)

  tab.visit("/families/US63285517?ask=none.US")
  expect tab.is_visible("Add to the client list")
  tab.visit("/families/US63285517?ask=none.US&spent=ignored")
  expect tab.is_visible("On the client list")
}

test "a gap that's dated by its own spent provisional doesn't say that it ignores it" {
  set_time_limit(120s)
  tab = open_rows(
    """
      US 63/1,Sail,Acme,Provisional,expired,{in_days(-355)},,Priority year ends @ {in_days(10)}
      JP 2,Sail,Acme,,pending,{in_days(-30)},US 63/1,Fee @ {in_days(99)}
      """,
    "/families/JP2?ask=none.US&spent=ignored",
  )
  said: List<Text> = [
    "Gap in the US: Open until Mar 11, 2027",
    "US 63/1 is spent, and doesn't count as a filing there",
    "Priority year of US 63/1: Mar 11, 2027 (in 10 days)",
  ]
  expect tab.texts(css(".gaps :is(strong, p)")) == said
  tab.click("Add to the client list")
  go_to_list(tab)
  expect tab.texts(css("article .gaps :is(strong, p)")) == said
  place = "the US (spent US 63/1 doesn't count as a filing there)"
  expect gap_column(tab, 2) == [place] and copied_gaps(tab) == ["Sail, {place}, Open"]
}

test "an open gap's date fits on paper, beside a long country and number" {
  set_time_limit(120s)
  tab = open_tab("/?ask=none.NL")
  tab.click("List Kelp-seeding drone boat")
  go_to_list(tab)
  tab.resize(660, 900)
  tab.set_printing(true)
  date = tab.bounding_box(css(".gap-table .due"))
  expect date.x + date.width <= 660.0 and not tab.overflows_horizontally(css(".gap-table"))
}

test "a table that names spent applications fits on paper" {
  set_time_limit(120s)
  tab = open_tab("/?ask=none.US.WO.granted&spent=ignored&client=Halyard+Marine")
  tab.click("Add all to the client list")
  go_to_list(tab)
  tab.resize(660, 900)
  tab.set_printing(true)
  expect tab.has_text(css(".gap-table"), "ignoring spent PCT/AU2017/021898")
  expect not tab.overflows_horizontally(css(".gap-table"))
}
