import csv
import test_tabs { BrowserTab, css, open_tab }
import ./helpers {
  go_to_list, in_days, list_rows, open_docket, open_mixed_deadlines, open_rows, reopen,
}

with test_tabs

// A tick as the first pages saved it. `more` has any JSON members that a later page added.
fn old_tick(filing: Str, ask: Str = "", more: Str? = none) -> Text {
  first = `"filing":"` + filing + `","conditions":"` + ask + `","timing":"whenever"`
  if more is some(members) { "\{{first},{members}}" } else { "\{{first}}" }
}

fn store_ticks(tab: BrowserTab, ticks: [Text]) {
  tab.store(:local, "client-list", `{"picks":[` + ticks.join(",") + "]}")
}

test "each client's sheet has only that client's families, on screen, copied and downloaded" {
  set_time_limit(120s)
  tab = open_tab("/")
  tab.click("Add all to the client list")
  expect tab.is_disabled("All are on the client list") and tab.texts(css("nav .badge")) == ["7"]
  go_to_list(tab)
  expect tab.texts(css("[role=tab]"))
    == ["Halyard Marine (2)", "Kiln & Coil (1)", "Meridian Medical (2)", "Orchard Robotics (2)"]
  expect tab.texts(css("article h2"))
    == ["1. Self-feathering tidal turbine blade", "2. Bubble curtain for quiet pile driving"]
  expect tab.texts(css("article:first-of-type .dues li")) == [
    "Maintenance fee for US 18/651,929: Jan 27, 2027 (in 19 days)",
    "Deadline missing for KR 2022-7023120",
  ]
  expect tab.count(css(".node.lit")) == 5
  tab.click("Show trees")
  expect tab.count(css(".node")) == 0

  tab.click("Kiln & Coil (1)")
  tab.click("Copy as text")
  expect (tab.copied() else "").lines() == [
    "Patent families for Kiln & Coil, as of 2027-01-08",
    "The filings are made up.",
    "",
    "Gaps",
    "   Invention | Country | Outlook | Filing | Open until",
    "   Sand battery with helical heat exchanger | Japan | No route on record",
    "",
    "1. Sand battery with helical heat exchanger (4 filings)",
    "   Granted in the US: US 18/631,868 (granted).",
    "   Pending in Europe: EP 22857623.1 (pending).",
    "   Missing from Japan: No filing on record in Japan.",
    "   Gap in Japan: No route on record.",
    "   Reply to examiner for EP 22857623.1: 2027-03-24 (in 75 days)",
  ]
  tab.click("Download CSV")
  expect tab.downloads().map(file => "{file.name}: {file.text().lines().size}")
    == ["Kiln & Coil 2027-01-08.csv: 5"]
}

test "a pick keeps its question, and a family that's picked twice is listed once" {
  tab = open_tab("/?ask=some.CA.pending")
  tab.click("List Sand battery with helical heat exchanger")
  tab.visit("/families/DE102022129220?ask=none.JP")
  tab.click("Add to the client list")
  tab.visit("/list")
  expect tab.count(css("article")) == 1
  expect tab.texts(css(".findings strong")) == ["Pending in Canada", "Missing from Japan"]
}

test "a second click takes a pick back" {
  tab = open_tab("/")
  tab.click("List Sand battery with helical heat exchanger")
  tab.click("Sand battery with helical heat exchanger")
  tab.click("On the client list")
  go_to_list(tab)
  expect tab.is_visible("Nothing is on the list yet")
}

test "undo brings a sheet back, and keeps what another tab picked meanwhile" {
  (first, second) = (open_tab("/"), open_tab("/"))
  first.click("List Bubble curtain for quiet pile driving")
  go_to_list(first)
  first.click("Empty this sheet")
  expect not second.is_checked("List Bubble curtain for quiet pile driving")
  second.click("List Self-feathering tidal turbine blade")
  first.click("Undo")
  expect first.count(css("article")) == 2
  first.click("Remove Self-feathering tidal turbine blade")
  expect first.texts(css("article h2")) == ["1. Bubble curtain for quiet pile driving"]
}

test "a tick belongs to the question that it was made under" {
  tab = open_tab("/")
  box = "List Sand battery with helical heat exchanger"
  tab.click(box)
  tab.click("Add a condition")
  expect tab.is_checked(box)
  tab.type("Deadlines", "Next 90 days")
  expect not tab.is_checked(box)
}

test "an included family goes whole to its owner, and a sold one only to its buyer" {
  set_time_limit(120s)
  tab = list_rows(
    """
      US 1,Sail,Acme,,granted,2020-01-01,,Fee @ 2021-01-01; Tax @ 2022-01-01
      EP 1,Sail,Brill,,pending,2020-06-01,US 1,
      US 2,Keel,Acme,,expired,2021-01-01,,
      US 3,Mast,Acme,,expired,2022-01-01,,
      US 3,Mast,Cole,,expired,2022-01-01,,
      """,
    ask: "",
  )
  tab.click("Include Sail")
  expect tab.texts(css("[role=tab]")) == ["Acme (2)", "Brill (0)", "Cole (1)"]
  expect tab.texts(css("article h2")) == ["1. Sail", "2. Keel"]

  tab.click("Brill (0)")
  tab.click("Include Sail")
  expect tab.texts(css("h1")) == ["Patent families for Brill"]
  expect tab.texts(css(".node .serial")) == ["US 1", "EP 1"]
  expect tab.texts(css(".dues li")).map(line => "{line.cut('(').0.trim()}")
    == ["Fee for US 1: Jan 1, 2021", "Tax for US 1: Jan 1, 2022", "Deadline missing for EP 1"]
  tab.click("Download CSV")
  expect csv.rows(tab.downloads()[0].text(), ',')[1..].map(cells => cells.join(",")) == [
    "Sail,US 1,US,Granted,2020-01-01,No,Fee: 2021-01-01; Tax: 2022-01-01,No,,",
    "Sail,EP 1,EP,Pending,2020-06-01,No,,Yes,,",
  ]
}

test "taking back one question's tick leaves the family's other picks" {
  tab = open_mixed_deadlines("/?ask=some.EP")
  tab.click("List Sail")
  tab.visit("/?ask=none.JP")
  tab.click("List Sail")
  tab.click("List Sail")
  go_to_list(tab)
  tab.click("Include Sail")
  expect tab.texts(css(".findings strong")) == ["Filed in Europe"]
}

test "adding all takes only the matches, and emptying a sheet takes only its families" {
  tab = open_mixed_deadlines("/?ask=&due=next_30")
  tab.click("Add all to the client list")
  go_to_list(tab)
  expect tab.texts(css("[role=tab]")) == ["Acme (1)", "Brill (0)"]
  tab.click("Empty this sheet")
  expect tab.texts(css("[role=tab]")) == ["Brill (0)"] and tab.texts(css(".held a")) == ["Sail"]
  tab.click("Undo")
  expect tab.texts(css("[role=tab]")) == ["Acme (1)", "Brill (0)"]
  expect tab.texts(css(".held li")) == ["Brill: EP 1"]
}

test "a pick stays ticked, and can be removed, once an earlier filing is recorded" {
  set_time_limit(120s)
  later = "EP 1,Sail,Acme,,pending,2021-01-01,US 1,"
  tab = open_rows(later, "/?ask=")
  tab.click("List Sail")
  tab.visit("/records")
  open_docket(tab, "{later}\nUS 1,Sail,Acme,,granted,2020-01-01,,")
  tab.visit("/?ask=")
  expect tab.is_checked("List Sail")
  go_to_list(tab)
  tab.click("Remove Sail")
  expect tab.is_visible("Nothing is on the list yet")
}

test "a pick and a bookmark that have a PCT number's short form still find their family" {
  tab = open_rows("PCT/US19/26513,Sail,Acme,,pending,2020-01-01,,", "/list")
  store_ticks(tab, [old_tick("PCTUS1926513")])
  tab.visit("/families/PCTUS1926513?ask=")
  tab.click("On the client list")
  expect tab.is_visible("Add to the client list")
}

test "a link opens its client's sheet, however it spells the name" {
  tab = open_mixed_deadlines("/?ask=")
  tab.click("Add all to the client list")
  tab.visit("/list?client=COLE.")
  expect tab.texts(css("h1")) == ["Patent families for Cole"]
}

test "a saved list that can't be read says so, until a tick starts a new one" {
  tab = open_tab("/")
  tab.store(:local, "client-list", "garbage")
  tab.visit("/list")
  expect tab.texts(css("h1")) == ["Your saved client list couldn't be read"]
  tab.click("Find families")
  tab.click("List Bubble curtain for quiet pile driving")
  go_to_list(tab)
  expect tab.texts(css("h1")) == ["Patent families for Halyard Marine"]
  expect tab.texts(css("article h2")) == ["1. Bubble curtain for quiet pile driving"]
}

test "a saved list that's cut short or has a damaged name never passes for an empty one" {
  set_time_limit(120s)
  tab = open_tab("/")
  tab.click("List Bubble curtain for quiet pile driving")
  go_to_list(tab)
  whole = tab.stored(:local, "client-list") else panic("a tick is saved")
  var damaged: List<Text> = ["null", "[]", "7"]
  for size in 1..whole.size by 5 { damaged.push(whole.first_bytes(size)) }
  for name in [
    "picks", "filing", "conditions", "timing", "whenever", "gaps", "whichever", "ignores_spent",
    "false",
  ] {
    damaged.push(whole.replace(name, "x{name}"))
  }

  for text in damaged {
    tab.store(:local, "client-list", text)
    tab.reload()
    expect tab.texts(css("h1")) == ["Your saved client list couldn't be read"]
  }

  tab.store(:local, "client-list", whole)
  tab.click("Empty this sheet")
  expect tab.texts(css("h1")) == ["Nothing is on the list yet"]
}

// Lists some families, and checks each sheet that results.
fn expect_made_up(tab: BrowserTab, is_made_up: Bool) {
  tab.visit("/?ask=some.US.granted")
  if tab.is_visible("Add all to the client list") { tab.click("Add all to the client list") }
  go_to_list(tab)
  expect tab.count(css("[role=tab]")) > 0
  for name in tab.texts(css("[role=tab]")) {
    tab.click(name)
    tab.click("Copy as text")
    expect tab.has_text(css(".letter"), "made up") == is_made_up
    expect (tab.copied() else "").contains("made up") == is_made_up
  }
}

test "every sheet and its text say that the filings are made up exactly when they are" {
  set_time_limit(180s)
  tab = open_mixed_deadlines("/")
  expect_made_up(tab, false)

  // The sample also stands in for a saved docket that can't be read.
  tab.store(:local, "docket", each(`{"name":"","text":""}`, `{"name":"a.csv","text":"x"}`))
  expect_made_up(tab, true)
}

test "a sheet says that a European filing may cover Germany only while it's alive" {
  set_time_limit(120s)
  tab = open_tab("/?ask={each("none.DE.granted.pending", "none.DE")}")
  tab.click(css(`nav a[href^="/records"]`))
  open_docket(tab, """
    EP 1,Sail,Acme,,granted,2020-01-01,,
    EP 2,Keel,Acme,,abandoned,2020-01-01,,
    EP 3,Mast,Acme,,expired,2020-01-01,,
    EP 4,Oar,Acme,,refused,2020-01-01,,
    """)
  tab.click("Finder")
  tab.click("Add all to the client list")
  go_to_list(tab)
  expect tab.count(css("article")) == 4
  expect tab.texts(css(".letter .caution")) == ["EP 1 may cover Germany."]
}

test "every caution is on the sheet, in its text and in its CSV" {
  tab = list_rows(
    """
      PCT/US2025/012345,Sail,Acme,,pending,2025-01-01,,
      EP 1,Sail,Acme,,pending,2025-01-01,PCT/US2025/012345,
      """,
    title: "Sail",
    ask: "none.DE",
  )
  tab.click("Copy as text")
  tab.click("Download CSV")
  cautions: List<Text> = [
    "PCT/US2025/012345 is pending, and may yet reach Germany.",
    "EP 1 may cover Germany.",
  ]
  said = "Missing from Germany: No filing on record in Germany. {cautions.join(" ")}"
  expect tab.texts(css(".letter .caution")) == cautions
  expect (tab.copied() else "").lines()[7] == "   {said}"
  expect csv.rows(tab.downloads()[0].text(), ',')[1..].map(cells => cells[8]) == [said, said]
}

test "a family stays ticked until it's off every sheet, and a new tick starts it over" {
  set_time_limit(120s)
  finder = open_mixed_deadlines("/?ask=")
  finder.click("List Sail")
  list = open_tab("/list")
  list.click("Remove Sail")
  expect list.texts(css("h1")) == ["Patent families for Brill"] and finder.is_checked("List Sail")
  finder.click("Add all to the client list")
  expect list.texts(css("[role=tab]")) == ["Acme (1)", "Brill (0)", "Cole (1)"]
  expect list.count(css(".held")) == 0

  list.click("Brill (0)")
  list.click("Remove Sail")
  expect not finder.is_checked("List Sail") and list.texts(css("nav .badge")) == ["2"]
  finder.click("List Sail")
  expect list.texts(css("[role=tab]")) == ["Acme (1)", "Brill (0)", "Cole (1)"]
  list.click("Acme (1)")
  expect list.texts(css(".held a")) == ["Sail"]
}

const shared_docket = """
  "US 17/204,118",Sail,Acme,,pending,2020-01-01,,
  "US 17/300,001",Keel,Acme,,pending,2020-01-01,,
  JP 2026-100200,Oar,Brill,,pending,2020-01-01,"US 17/204,118",
  """

// The sheet, its text and its CSV each have just these numbers. None of the filings has a deadline,
// so the text names them all.
fn expect_numbers(tab: BrowserTab, numbers: List<Text>) {
  tab.click("Copy as text")
  tab.click("Download CSV")
  copied = (tab.copied() else "").lines()
  download = tab.downloads().last() else panic("one was just made")
  expect tab.texts(css(".letter .serial")) == numbers
  expect copied.filter_map(it => it.strip_prefix("   Deadline missing for ").map(n => "{n}"))
    == numbers
  expect csv.rows(download.text(), ',')[1..].map(cells => cells[1]) == numbers
}

test "a shared family is held back from each sheet until it's included on that one" {
  set_time_limit(120s)
  tab = list_rows(shared_docket, ask: "")
  expect_numbers(tab, ["US 17/300,001"])
  expect tab.texts(css(".held :is(a, li)")) == ["Sail", "Brill: JP 2026-100200"]
  tab.set_printing(true)
  printed = tab.screen()
  tab.set_printing(false)
  for said in [printed, tab.copied() else "", tab.downloads()[0].text()] {
    expect said.contains("Keel") and not said.contains("Sail") and not said.contains("Brill")
  }

  tab.click("Include Sail")
  tab.reload()
  expect_numbers(tab, ["US 17/204,118", "JP 2026-100200", "US 17/300,001"])
  expect tab.count(css(".held")) == 0

  tab.click("Brill (0)")
  expect_numbers(tab, [])
  expect tab.texts(css(".held :is(a, li)")) == ["Sail", "Acme: US 17/204,118"]
  tab.click("Remove Sail")
  expect tab.texts(css("[role=tab]")) == ["Acme (2)"]
  tab.click("Finder")
  expect tab.is_checked("List Sail")
}

test "an inclusion lapses if the family gains a client, but not for a blank or a new spelling" {
  set_time_limit(120s)
  (client, held) = each(("Cole", true), ("", false), ("NO CLIENT", false), ("Acme.", false))
  tab = list_rows(shared_docket, ask: "")
  tab.click("Include Sail")
  tab.visit("/records")
  respelled = shared_docket.replace("Acme", "ACME").replace("Brill", "BRILL.")
  open_docket(tab, "CN 7,Sail,{client},,pending,2021-01-01,US17204118,\n{respelled}")
  tab.visit("/list")
  expect tab.texts(css("article h2")) == if held { ["1. Keel"] } else { ["1. Sail", "2. Keel"] }
  expect tab.texts(css(".held li"))
    == if held { ["BRILL.: JP 2026-100200", "Cole: CN 7"] } else { [] }
}

test "a family that was listed before any was held back is held back too" {
  tab = open_rows(shared_docket, "/list")
  store_ticks(tab, [old_tick("US17204118")])
  expect tab.texts(css("[role=tab]")) == ["Acme (0)", "Brill (0)"]
  expect tab.texts(css(".held a")) == ["Sail"]
}

test "a blank client holds nothing back from a client, and its own sheet shows no client's filing" {
  tab = list_rows(shared_docket.replace("Brill", ""), title: "Sail", ask: "")
  expect tab.texts(css(".letter .serial")) == ["US 17/204,118", "JP 2026-100200"]
  tab.click("No client (0)")
  expect tab.texts(css(".held li")) == ["Acme: US 17/204,118"]
}

test "a double click on Include doesn't include the family that moves up under the pointer" {
  tab = list_rows("{shared_docket}\nJP 2,Boom,Brill,,pending,2021-01-01,US17300001,", ask: "")
  tab.resize(1200, 800)
  tab.double_click("Include Sail")
  expect tab.texts(css("article h2")) == ["1. Sail"] and tab.texts(css(".held a")) == ["Keel"]
}

test "an inclusion that has lapsed doesn't come back when the new client goes" {
  set_time_limit(120s)
  tab = list_rows(shared_docket, ask: "")
  tab.click("Include Sail")
  tab.visit("/records")
  open_docket(tab, "{shared_docket}\nCN 7,Sail,Cole,,pending,2021-01-01,US17204118,")
  open_docket(tab, shared_docket)
  tab.visit("/list")
  expect tab.texts(css("article h2")) == ["1. Keel"] and tab.texts(css(".held a")) == ["Sail"]
}

test "opening a docket doesn't hide that the saved list can't be read" {
  tab = open_tab("/records")
  tab.store(:local, "client-list", "garbage")
  tab.reload()
  open_docket(tab, shared_docket)
  tab.visit("/list")
  expect tab.texts(css("h1")) == ["Your saved client list couldn't be read"]
}

test "two tabs that work on two sheets at once each undo only their own removal" {
  set_time_limit(120s)
  (acme, brill) = (list_rows(shared_docket, ask: ""), open_tab("/list?client=Brill"))
  acme.click("Include Sail")
  acme.click("Empty this sheet")
  brill.click("Include Sail")
  brill.click("Remove Sail")
  expect acme.is_visible("Nothing is on the list yet")
  acme.click("Undo")
  expect brill.texts(css("[role=tab]")) == ["Acme (2)"]
  brill.click("Undo")
  expect acme.texts(css("[role=tab]")) == ["Acme (2)", "Brill (1)"]
}

fn gap_column(tab: BrowserTab, at: Int) -> List<Text> {
  tab.texts(css(".gap-table tbody tr > :nth-child({at})"))
}

// The rows of the copied text's table, each cut to its invention, country and outlook.
fn copied_gaps(tab: BrowserTab) -> List<Text> {
  tab.click("Copy as text")
  lines = (tab.copied() else "").lines().filter(line => line.contains(" | "))
  lines[1..].map(line => line.trim().split_text(" | ").list()[..3].join(", "))
}

test "a held-back family's gap is in no table, text or CSV until it's included" {
  set_time_limit(120s)
  tab = list_rows("""
    US 1,Keel,Acme,,granted,{in_days(-731)},,
    PCT 2,Sail,Acme,,pending,{in_days(-730)},,Enter national phase @ {in_days(20)}
    CN 3,Sail,Brill,,pending,{in_days(-730)},PCT 2,
    """)
  tab.click("Download CSV")
  expect gap_column(tab, 1) == ["Keel"] and copied_gaps(tab) == ["Keel, Japan, No route on record"]
  expect csv.rows(tab.downloads()[0].text(), ',')[1..].map(cells => cells[9])
    == ["Gap in Japan: No route on record."]

  tab.click("Include Sail")
  expect gap_column(tab, 1) == ["Sail", "Keel"]
  expect gap_column(tab, 3) == ["Open", "No route on record"]
  expect copied_gaps(tab) == ["Sail, Japan, Open", "Keel, Japan, No route on record"]
}

test "a sheet's table has all its gaps, on screen and on paper, and a sheet with none has no table" {
  set_time_limit(120s)
  tab = open_tab("/?ask=some.US&client=Kiln+%26+Coil")
  tab.click("Add all to the client list")
  go_to_list(tab)
  expect tab.count(css("article")) > 0 and tab.count(css(".gap-table")) == 0

  tab.visit("/?ask=none.AR.BR.CL.CO.EG.ID.IL.MX.MY.NZ.PE.PH.SG.TH.TW.VN.ZA&client=Kiln+%26+Coil")
  tab.click("Add all to the client list")
  go_to_list(tab)
  expect gap_column(tab, 1).size == 6 * 17
  tab.set_printing(true)
  expect gap_column(tab, 1).size == 6 * 17
}

test "an open gap's date fits on paper, beside a long country and number" {
  set_time_limit(120s)
  tab = open_tab("/?ask=none.NL")
  tab.click("List Kelp-seeding drone boat")
  go_to_list(tab)
  tab.resize(660, 900)
  tab.set_printing(true)
  date = tab.bounding_box(css(".gap-table .due"))
  expect date.x + date.width <= 660.0 and not tab.overflows_horizontally(css(".gap-table"))
}

test "a table that names spent applications fits on paper" {
  set_time_limit(120s)
  tab = open_tab("/?ask=none.US.WO.granted&spent=ignored&client=Halyard+Marine")
  tab.click("Add all to the client list")
  go_to_list(tab)
  tab.resize(660, 900)
  tab.set_printing(true)
  expect tab.has_text(css(".gap-table"), "ignoring spent PCT/AU2017/021898")
  expect not tab.overflows_horizontally(css(".gap-table"))
}

fn expect_halyards_gaps(tab: BrowserTab) {
  titles: List<Text> = [
    "Kelp-seeding drone boat",
    "Ice-shedding deck coating",
    "Wave-powered desalination buoy",
    "Self-feathering tidal turbine blade",
    "Folding wing sail for cargo ships",
    "Bubble curtain for quiet pile driving",
  ]
  outlooks = List.filled_by(6, at => "{if at < 2 { "Open" } else { "No route on record" }}")
  expect gap_column(tab, 1) == titles and gap_column(tab, 3) == outlooks
  expect gap_column(tab, 2) == List.filled(6, "Japan")
  expect gap_column(tab, 4).join("|") == "PCT/US2025/033564|GB 2612365.3||||"
  expect gap_column(tab, 5).join("|") == "Feb 19, 2027 (in 42 days)|Mar 16, 2027 (in 67 days)||||"
  expect copied_gaps(tab) == List.filled_by(6, at => "{titles[at]}, Japan, {outlooks[at]}")
  expect tab.texts(css(".node.lit .serial")) == ["PCT/US2025/033564"]

  tab.click("Download CSV")
  download = tab.downloads().last() else panic("one was just made")
  expect csv.rows(download.text(), ',')[1..].map(cells => cells[1]).sorted()
    == tab.texts(css(".node:not(.unrecorded) .serial")).sorted()
}

test "a family that's ticked again under a Gaps choice has its gap in the table once" {
  set_time_limit(120s)
  tab = open_tab("/?ask=none.JP")
  tab.click("Add all to the client list")
  tab.type("Gaps", "Open")
  link = tab.address()
  expect not tab.is_checked("List Kelp-seeding drone boat")
  tab.click("List Kelp-seeding drone boat")
  go_to_list(tab)
  expect_halyards_gaps(tab)
  tab.reload()
  expect_halyards_gaps(tab)
  tab.visit(link.replace("gaps=open", "gaps=op"))
  expect tab.texts(css("h1")) == ["The search in this link can't be read."]
}

test "an old tick means Any, and so does one whose Gaps choice is ignored" {
  set_time_limit(120s)
  box = "List Kelp-seeding drone boat"
  tab = open_tab("/?ask=none.JP")
  store_ticks(tab, [old_tick("US63285517", ask: "none.JP")])
  expect tab.is_checked(box)
  tab.visit("/?ask=some.WO.pending&gaps=open")
  tab.click(box)
  tab.type("Gaps", "Any")
  expect tab.is_checked(box)
}

fn expect_boats_answers(tab: BrowserTab) {
  route = "National phase of PCT/US2025/033564: 2027-02-19."
  findings: List<Text> = [
    "Missing from the US (ignoring spent applications): US 63/285,517 (spent, so ignored). PCT/US2025/033564 is pending, and may yet reach the US.",
    "Missing from Japan: No filing on record in Japan. PCT/US2025/033564 is pending, and may yet reach Japan.",
  ]
  gaps: List<Text> = [
    "Gap in the US: Open until 2027-02-19. US 63/285,517 is spent, so this gap ignores it. {route}",
    "Gap in Japan: Open until 2027-02-19. {route}",
  ]
  us = "the US (ignoring spent US 63/285,517)"
  expect gap_column(tab, 2) == [us, "Japan"] and gap_column(tab, 3) == ["Open", "Open"]
  expect gap_column(tab, 5) == List.filled(2, "Feb 19, 2027 (in 42 days)")
  expect tab.texts(css(".findings :is(strong, p:not(.caution))")) == [
    "Missing from the US (ignoring spent applications)",
    "US 63/285,517 (spent, so ignored)",
    "Missing from Japan",
    "No filing on record in Japan",
  ]

  expect copied_gaps(tab) == [us, "Japan"].map(it => "Kelp-seeding drone boat, {it}, Open")
  expect (tab.copied() else "").lines()[9..13].map(line => "{line.trim()}") == findings + gaps
  tab.click("Download CSV")
  download = tab.downloads().last() else panic("one was just made")
  expect csv.rows(download.text(), ',')[1][8..] == [findings.join(" "), gaps.join(" ")]
}

test "a sheet says which of a family's answers ignore spent applications" {
  set_time_limit(120s)
  tab = open_tab("/?ask=none.US&spent=ignored")
  tab.click("List Kelp-seeding drone boat")
  tab.visit("/?ask=none.JP")
  tab.click("List Kelp-seeding drone boat")
  go_to_list(tab)
  expect tab.texts(css("h1")) == ["Patent families for Halyard Marine"]
  expect_boats_answers(tab)
  tab.reload()
  expect_boats_answers(tab)

  tab.visit("/families/US63285517?ask=none.US")
  expect tab.is_visible("Add to the client list")
  tab.visit("/families/US63285517?ask=none.US&spent=ignored")
  expect tab.is_visible("On the client list")
}

test "an old tick means that the switch is off" {
  box = "List Kelp-seeding drone boat"
  tab = open_tab("/?ask=none.JP")
  store_ticks(tab, [old_tick("US63285517", ask: "none.JP", more: `"gaps":"whichever"`)])
  expect tab.is_checked(box)
  tab.click("Ignore spent applications")
  expect not tab.is_checked(box)
}

const acmes_sail = "US 17/1,Sail,Acme,,pending,2021-01-01,,"
const brills_first = "DE 1,Sail,Brill,,pending,2022-01-01,US 17/1,"
const brills_second = "DE 2,Sail,Brill,,pending,2022-01-01,US 17/1,"

test "an inclusion lapses for good at a further filing of another client's, and not at its own" {
  set_time_limit(120s)
  tab = list_rows("{acmes_sail}\n{brills_first}", title: "Sail")
  tab.click("Include Sail")
  reopen(tab, [acmes_sail, brills_first, "CN 1,Sail,Acme,,pending,2022-01-01,US 17/1,"])
  expect tab.texts(css(".letter .serial")) == ["US 17/1", "DE 1", "CN 1"]
  reopen(tab, [acmes_sail, brills_first, brills_second])
  expect tab.count(css("article")) == 0 and tab.texts(css(".held li")) == ["Brill: DE 1; DE 2"]
  reopen(tab, [acmes_sail, brills_first])
  expect tab.count(css("article")) == 0 and tab.texts(css(".held li")) == ["Brill: DE 1"]
}

test "an inclusion doesn't pass to a filing that takes the included one's place" {
  set_time_limit(120s)
  tab = list_rows("{acmes_sail}\n{brills_first}", title: "Sail")
  tab.click("Include Sail")
  if each(false, true) { reopen(tab, [acmes_sail]) }
  reopen(tab, [acmes_sail, brills_second])
  expect tab.count(css("article")) == 0 and tab.texts(css(".held li")) == ["Brill: DE 2"]
}

test "an inclusion that was saved without its filings has lapsed, but a removal beside it stands" {
  tab = open_rows("{acmes_sail}\n{brills_first}", "/list")
  store_ticks(tab, [
    old_tick("US171", more: `"choices":{"acme":{"included":["acme","brill"]},"brill":"removed"}`),
  ])
  expect tab.texts(css("[role=tab]")) == ["Acme (0)"]
  tab.click("Include Sail")
  expect tab.texts(css("[role=tab]")) == ["Acme (1)"]
}

const provisional = `"US 63/100,200",Sail,Acme,Provisional,expired,2024-01-10,,`
const european = `EP 25100200.1,Sail,Acme,,pending,2025-01-06,"US 63/100,200",Reply @ 2027-01-20`

test "a ticked family stays listed when its earliest filing is dropped or renumbered" {
  set_time_limit(120s)
  tab = list_rows("{provisional}\n{european}", title: "Sail")
  reopen(tab, [each(european, "{provisional}\n{european}".replace("100,200", "100,201"))])
  expect tab.texts(css("article h2")) == ["1. Sail"]
  expect tab.has_text(css(".dues"), "Reply for EP 25100200.1: Jan 20, 2027")
  tab.click("Finder")
  expect tab.is_checked("List Sail")
}

const brills_keel = "US 15/1,Keel,Brill,,granted,2016-01-01,,Fee @ 2027-09-01"
const linked_sail = "US 17/1,Sail,Acme,,pending,2021-01-01,US 15/1,Reply @ 2027-09-01"

test "each part of a family that splits is listed, except where it was removed" {
  set_time_limit(120s)
  is_removed = each(false, true)
  tab = list_rows("{brills_keel}\n{linked_sail}", title: "Keel")
  expect tab.texts(css("[role=tab]")) == ["Acme (0)", "Brill (0)"]
  if is_removed {
    tab.click("Brill (0)")
    tab.click("Remove Keel")
  }

  reopen(tab, [brills_keel, acmes_sail])
  expect tab.texts(css("[role=tab]"))
    == if is_removed { ["Acme (1)"] } else { ["Acme (1)", "Brill (1)"] }
  expect tab.texts(css("article h2")) == ["1. Sail"] and tab.count(css("main aside")) == 0
  if is_removed { return }
  tab.click("Brill (1)")
  expect tab.texts(css("article h2")) == ["1. Keel"] and tab.count(css("main aside")) == 0
}

test "one part of a family that split is removed alone" {
  set_time_limit(120s)
  keel = brills_keel.replace("Brill", "Acme")
  tab = list_rows("{keel}\n{linked_sail}", title: "Keel")
  reopen(tab, [keel, acmes_sail])
  expect tab.texts(css("article h2")) == ["1. Keel", "2. Sail"]
  tab.click("Remove Keel")
  expect tab.texts(css("article h2")) == ["1. Sail"]
  tab.click("Undo")
  tab.click("Remove Sail")
  tab.reload()
  expect tab.texts(css("article h2")) == ["1. Keel"] and tab.count(css("main aside")) == 0
}

const acmes_mast = "US 3,Mast,Acme,,granted,2022-01-01,,"

test "a family with no filing left has a notice, until it's back or dismissed" {
  set_time_limit(120s)
  is_dismissed = each(false, true)
  tab = list_rows("{provisional}\n{european}", title: "Sail")
  reopen(tab, [acmes_mast])
  tab.reload()
  expect tab.texts(css(".lost .row :is(p, small)"))
    == ["Sail is no longer in the records.", "Last listed as US 63/100,200"]
  if is_dismissed { tab.click("Dismiss Sail") }
  expect tab.is_visible(css(".lost")) != is_dismissed
  reopen(tab, [provisional, european])
  expect tab.count(css(".lost")) == 0
  expect tab.texts(css("h1, article h2"))
    == if is_dismissed {
      ["Nothing is on the list yet"]
    } else {
      ["Patent families for Acme", "1. Sail"]
    }
}

test "the notice of a family that's gone is never printed, copied or downloaded" {
  set_time_limit(120s)
  tab = list_rows("{brills_keel}\n{acmes_mast}", title: "Keel")
  tab.click("Finder")
  tab.click("List Mast")
  reopen(tab, [acmes_mast])
  expect tab.is_visible("Keel is no longer in the records.")
  tab.click("Copy as text")
  tab.click("Download CSV")
  tab.set_printing(true)
  for said in [tab.screen(), tab.copied() else "", tab.downloads()[0].text()] {
    expect said.contains("Mast") and not said.contains("Keel") and not said.contains("US 15/1")
  }
}

test "an older tick is named by its title if the page has seen it, or else by its filing" {
  tab = open_rows(acmes_sail, "/list")
  store_ticks(tab, [old_tick("US171"), old_tick("US9")])
  reopen(tab, [acmes_mast])
  expect tab.texts(css(".lost .row p"))
    == ["Sail is no longer in the records.", "The family of US9 is no longer in the records."]
}

test "a family that's sold to a client whose sheet it was removed from has a notice" {
  set_time_limit(120s)
  tab = list_rows("{brills_keel}\n{linked_sail}", title: "Keel")
  tab.click("Remove Keel")
  reopen(tab, [brills_keel.replace("Brill", "Acme"), linked_sail])
  expect tab.texts(css(".lost .row p"))
    == ["Keel now belongs only on sheets that you removed it from."]
}

test "a double click on Empty this sheet empties one sheet, and its notice names the client" {
  set_time_limit(120s)
  tab = open_tab("/?ask=none.JP")
  tab.click("Add all to the client list")
  go_to_list(tab)
  tab.resize(1200, 800)
  tab.double_click("Empty this sheet")
  expect tab.texts(css("[role=tab]"))
    == ["Kiln & Coil (4)", "Meridian Medical (5)", "Orchard Robotics (6)"]
  expect tab.is_visible("Removed 6 families from the sheet for “Halyard Marine”.")
  expect tab.count("Undo") == 1

  // The next sheet may be printed while that notice shows.
  tab.set_printing(true)
  expect tab.screen().contains("Kiln & Coil") and not tab.screen().contains("Halyard")
}

test "Show trees stays as it's set, from one sheet to the next" {
  tab = open_mixed_deadlines("/?ask=")
  tab.click("Add all to the client list")
  go_to_list(tab)
  tab.click("Show trees")
  tab.click("Cole (1)")
  expect tab.count(css("article")) == 1 and tab.count(css(".node")) == 0
}

test "a gap that's dated by its own spent provisional doesn't say that it ignores it" {
  set_time_limit(120s)
  tab = open_rows(
    """
      US 63/1,Sail,Acme,Provisional,expired,{in_days(-355)},,Priority year ends @ {in_days(10)}
      JP 2,Sail,Acme,,pending,{in_days(-30)},US 63/1,Fee @ {in_days(99)}
      """,
    "/families/JP2?ask=none.US&spent=ignored",
  )
  said: List<Text> = [
    "Gap in the US: Open until Mar 11, 2027",
    "US 63/1 is spent, and doesn't count as a filing there",
    "Priority year of US 63/1: Mar 11, 2027 (in 10 days)",
  ]
  expect tab.texts(css(".gaps :is(strong, p)")) == said
  tab.click("Add to the client list")
  go_to_list(tab)
  expect tab.texts(css("article .gaps :is(strong, p)")) == said
  place = "the US (spent US 63/1 doesn't count as a filing there)"
  expect gap_column(tab, 2) == [place] and copied_gaps(tab) == ["Sail, {place}, Open"]
}
