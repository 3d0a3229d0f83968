// The answers here were worked out from the records, without the page's code.
import test_tabs { BrowserTab, css, open_tab, wait }
import unicode
import ./helpers { open_mixed_deadlines, open_rows }

with test_tabs

test "the first screen answers a client's question, the most urgent family first" {
  tab = open_tab("/")
  expect tab.texts(css("h1 span"))
    == ["Granted in the US", "Pending in Europe", "Missing from Japan"]
  expect tab.texts(css("#count")) == ["7 of 32 families, with 46 filings"]
  expect tab.texts(css("#matches .title")) == [
    "Bubble curtain for quiet pile driving",
    "Microneedle patch with dose indicator",
    "Self-feathering tidal turbine blade",
    "Laser weeder with crop recognition",
    "Sand battery with helical heat exchanger",
    "Soft gripper for ripe stone fruit",
    "Vaccine carrier cooled by evaporation",
  ]
  expect tab.texts(css("#matches .due"))[..2]
    == ["Dec 30, 2026 (9 days overdue)", "Jan 20, 2027 (in 12 days)"]
}

test "a row has a mark for each filing, under its country, and lights those that meet the search" {
  tab = open_tab("/")
  turbine = "#matches tbody tr:nth-of-type(3)"
  expect tab.count(css("{turbine} .mark")) == 9 and tab.count(css("{turbine} .lit")) == 3
  expect tab.count(css("{turbine} [data-country=US] .is-granted.lit")) == 1
  expect tab.count(css("{turbine} [data-country=EP] .is-pending.lit")) == 2

  // China has two rows for one filing, and the later says that it's granted.
  expect tab.attribute(css("{turbine} [data-country=CN] .mark"), "data-tip")
    == "CN 202280096828, granted"
  expect tab.attribute(css("{turbine} .gap"), "data-tip")
    == "Nothing filed in Japan: No route on record"
  expect tab.texts(css("{turbine} .badge")) == ["Missing for 1 filing"]
}

test "a near miss says which condition it fails" {
  tab = open_tab("/")
  reasons = tab.texts(css("#near-misses .unmet"))
  expect tab.texts(css("#near-misses h2")) == ["One condition away (11)"]
  expect reasons.count(it => it == "Fails “Missing from Japan”") == 3
  expect reasons.count(it => it == "Fails “Pending in Europe”") == 6
  expect reasons.count(it => it == "Fails “Granted in the US”") == 2
}

test "a search that nothing meets says so" {
  tab = open_tab("/?ask=some.JP_none.JP")
  expect tab.texts(css("#count")) == ["0 of 32 families, with 0 filings"]
  expect tab.is_visible("No family meets all of that. Try taking a condition away.")
}

test "the paging buttons stay for as long as a match is on another page" {
  tab = open_tab("/?ask=")
  tab.type("Rows per page", "10")
  tab.type("Deadlines", "Next 60 days")
  expect tab.texts(css("#count strong")) == ["11 of 32 families"]
  tab.click("Next page")
  expect tab.texts(css("#matches .title")) == ["Mooring line that reports its own strain"]
  tab.type("Deadlines", "Overdue")
  expect tab.count(css("#matches .title")) == 2
}

test "resting on a mark names its filing" {
  tab = open_tab("/")
  tab.hover(css("#matches tbody tr:first-of-type [data-country=EP] .mark"))
  wait(1s)
  expect tab.texts(css("[role=tooltip]")) == ["EP 24849395.5, pending"]
}

test "a search by deadline sorts by the date that it found, and lights that filing" {
  tab = open_mixed_deadlines("/?ask=&due=next_30")
  expect tab.texts(css("#matches .title")) == ["Keel", "Sail"]
  expect tab.texts(css("#matches .due small")) == ["(in 10 days)", "(in 20 days)"]
  expect tab.count(css("#matches .lit")) == 2
  expect tab.count(css("#matches [data-country=US] .lit")) == 2
}

test "a family with no date at all is flagged, and is set aside only for its own client" {
  tab = open_mixed_deadlines("/?ask=&due=next_30")
  expect tab.texts(css("#unsure .title")) == ["Mast"]
  expect tab.texts(css("#unsure .next")) == ["Missing for 1 filing"]
  tab.type("Client", "Brill")
  expect tab.texts(css(".name .title")) == ["Sail"]
  expect tab.texts(css(".name small")) == ["Acme, Brill · 2 filings"]
}

test "a second row with blank cells leaves a filing with its client and title" {
  tab = open_rows(
    """
      US 1,Sail,Acme,,granted,2020-01-01,,Fee @ 2021-01-01
      US 1,,,,granted,2020-01-01,,Tax @ 2022-01-01
      """,
    "/?ask=&due=overdue&client=Acme",
  )
  expect tab.texts(css("#matches .title")) == ["Sail"]
}

test "a client's search finds its filings, though one has its name in capitals" {
  tab = open_rows(
    """
      US 1,Sail,Acme Ltd,,granted,2020-01-01,,Fee @ 2021-01-01
      US 2,Keel,ACME LTD,,granted,2020-01-01,,Fee @ 2022-01-01
      US 3,Mast,Acme  Ltd,,granted,2020-01-01,,Fee @ 2023-01-01
      """,
    "/?ask=&due=overdue&client=Acme+Ltd",
  )
  expect tab.texts(css("#matches .title")) == ["Sail", "Keel", "Mast"]
}

test "a filing that's numbered UK isn't missing from the UK" {
  tab = open_rows(
    """
      UK 2016437.3,Sail,Acme,,granted,2020-01-01,,
      GB 2019711.4,Keel,Acme,,granted,2020-01-01,,
      US 1,Mast,Acme,,granted,2020-01-01,,
      """,
    each("/?ask=none.GB", "/?ask=none.UK"),
  )
  expect tab.texts(css("#matches .title")) == ["Mast"]
}

test "a family isn't missing from Japan because the link from there has a short PCT number" {
  tab = open_rows(
    """
      PCT/US2019/026513,Sail,Acme,,pending,2020-01-01,,
      "US 17/204,118",Sail,Acme,,granted,2020-01-01,PCT/US2019/026513,
      JP 2020-555001,Sail,Acme,,pending,2020-01-01,PCT/US19/26513,
      """,
    "/?ask=none.JP",
  )
  expect tab.texts(css("#count strong")) == ["0 of 1 family"]
}

test "a client's search finds its filings, though some have full stops or commas in its name" {
  tab = open_rows(
    """
      US 1,Sail,Acme Ltd,,pending,2020-01-01,,
      US 2,Keel,Acme Ltd.,,pending,2020-01-01,,
      US 3,Mast,"ACME, Ltd.",,pending,2020-01-01,,
      US 4,Oar,Acme Inc,,pending,2020-01-01,,
      """,
    "/?ask=&client={each("Acme+Ltd", "ACME%2C+Ltd.")}",
  )
  expect tab.texts(css("#matches .title")) == ["Sail", "Keel", "Mast"]
  expect tab.texts(css(".pair > label:first-of-type option"))
    == ["All clients", "Acme Inc", "Acme Ltd"]
  expect tab.value("Client") == "Acme Ltd"
}

const boat = "Kelp-seeding drone boat"
const coating = "Ice-shedding deck coating"
const probe = "Pocket ultrasound probe"
const platform = "Self-leveling platform for hillsides"

fn titles_with(tab: BrowserTab, outlook: Str) -> List<Text> {
  tab.texts(css("#matches tr:has(.gap.is-{outlook}) .title"))
}

test "the sample's gaps are drawn and counted by outlook, and an open one shows its date" {
  (country, found, open, covered, no_route) =
    each(("JP", 21, 3, 0, 17), ("DE", 28, 3, 18, 6), ("TW", 32, 1, 0, 30))
  tab = open_tab("/?ask=none.{country}")
  expect tab.texts(css("#count strong")) == ["{found} of 32 families"]
  expect tab.texts(css("#outlooks li"))
    == ["Open {open}", "Check 1", "May be covered {covered}", "No route on record {no_route}"]

  if found > 25 { tab.type("Rows per page", "50") }
  expect titles_with(tab, "open") == if open == 3 { [boat, coating, probe] } else { [coating] }
  expect tab.texts(css("#matches [data-country={country}] .until"))
    == if open == 3 { ["Feb 19, 2027", "Mar 16, 2027", "May 4, 2027"] } else { ["Mar 16, 2027"] }
  expect titles_with(tab, "check") == [platform]
  expect titles_with(tab, "covered").size == covered
  expect titles_with(tab, "no_route").size == no_route
  expect tab.texts(css(".legend .labeled:has(.gap)"))
    == ["Open", "Check", "May be covered", "No route on record"]
}

test "a gap is counted once though two conditions name it, and a near miss's isn't counted" {
  tab = open_mixed_deadlines("/?ask=some.EP_none.DE.JP_none.DE.US.refused")
  expect tab.count(css("#near-misses .gap")) == 4
  expect tab.texts(css("#outlooks li"))
    == ["Open 0", "Check 0", "May be covered 1", "No route on record 1"]
  tab.visit("/?ask=some.EP")
  expect tab.count(css("#outlooks")) == 0
}

test "Closing takes in the sample's open gaps one by one, and the platform can't be ruled out" {
  set_time_limit(120s)
  tab = open_tab("/?ask=none.JP")
  titles: List<Text> = [boat, coating, probe]
  for count, days in [30, 60, 90, 180] {
    tab.type("Gaps", "Closing in {days} days")
    expect tab.texts(css("h1 span")) == ["Missing from Japan", "A gap is closing in {days} days"]
    expect tab.texts(css("#matches .title")) == titles[..count]
    expect tab.texts(css("#unsure :is(.title, .doubt)")) == [platform, "In doubt on gaps"]
  }

  tab.type("Gaps", "Check")
  tab.reload()
  expect tab.texts(css(".name .title")) == [platform] and tab.count(css("#unsure, .doubt")) == 0
  tab.type("Gaps", "No route on record")
  expect tab.texts(css("#count strong")) == ["17 of 32 families"]
  tab.visit("/?ask=none.DE&gaps=covered")
  expect tab.texts(css("#count strong")) == ["18 of 32 families"]
}

test "Gaps narrows along with the deadline filter, and its route is highlighted" {
  tab = open_tab("/?ask=none.JP&due=next_60")
  expect Set.of(tab.texts(css(".doubt"))) == Set.of(["In doubt on deadlines"])
  tab.type("Gaps", "Open")
  expect tab.texts(css("#matches .title")) == [boat]
  expect tab.attribute(css("#matches .lit"), "data-tip") == "PCT/US2025/033564, pending"
  expect tab.texts(css("#unsure :is(.title, .doubt)"))
    == [platform, "In doubt on gaps and deadlines"]

  tab.type("Deadlines", "Any or none")
  expect tab.count(css("#matches .lit")) == 3
  tab.click(probe)
  expect tab.texts(css(".node.lit .serial")) == ["PCT/US2025/029233"]
  expect tab.texts(css(".findings li:last-child :is(strong, p)")) == ["A gap is open", "In Japan"]
}

test "once the None is removed, the Gaps choice is ignored, and is shown so" {
  hint = "Ignored until a None names a country."
  choice = each("open", "no_route", "closing_30")
  tab = open_tab("/?ask=none.JP&gaps={choice}")
  expect not tab.is_visible(hint)
  tab.click("Remove condition 1")
  expect tab.texts(css("#count strong")) == ["32 of 32 families"] and tab.count(css(".lit")) == 0
  expect tab.texts(css("h1")) == ["Every family"]
  expect tab.is_visible(hint) and tab.value("Gaps") == choice
}

const switch = "Ignore spent applications"
const tile = "Roof tile that radiates heat to the sky"
const buoy = "Wave-powered desalination buoy"

test "All granted in the US gains four families once spent applications are ignored" {
  set_time_limit(120s)
  tab = open_tab("/?ask=all.US.granted")
  before = tab.texts(css("#matches .title"))
  expect before.size == 10 and not tab.is_checked(switch)
  tab.click(switch)
  expect tab.texts(css("h1 span"))
    == ["Filed in the US, with every filing there granted", "Ignoring spent applications"]
  expect tab.texts(css("#count strong, .reading small")).sorted()
    == ["14 families", "14 of 32 families"]
  expect tab.texts(css("#matches .title")).filter(it => not before.has(it)).sorted() == [
    "Barnacle-resistant hull film",
    "Dissolving stent of magnesium braid",
    "Microneedle patch with dose indicator",
    tile,
  ]
  tab.click(tile)
  expect tab.texts(css(".node.lit .serial")) == ["US 16/374,804"]
  tab.click("Back to the search")
  expect tab.is_checked(switch)
}

test "only three of the sample's families have lost anything by expiry" {
  set_time_limit(120s)
  tab = open_tab("/?ask=all.granted.pending")
  expect tab.texts(css("#count strong")) == ["9 of 32 families"]
  tab.click(switch)
  expect tab.texts(css("#count strong")) == ["22 of 32 families"]
  tab.visit("/?ask=some.expired")
  expect tab.texts(css("#count strong")) == ["21 of 32 families"]
  tab.click(switch)
  expect tab.texts(css("#matches .title")).sorted()
    == ["Bruise-free apple conveyor", "Pill bottle with a weighing cap", buoy]
  tab.click(buoy)
  expect tab.texts(css(".node.lit .serial")) == ["AU 2018334925"]
}

test "the boat is missing from the US once its provisional is ignored, and its page says why" {
  set_time_limit(120s)
  tab = open_tab("/?ask=none.US")
  expect tab.texts(css("#matches .title")) == [coating]
  tab.click(switch)
  expect tab.texts(css("#matches .title")) == [boat, coating]
  us = "#matches tbody tr:first-of-type [data-country=US]"
  expect tab.attribute(css("{us} .gap"), "data-tip") == "Only spent applications in the US: Open"
  expect tab.texts(css("{us} .until")) == ["Feb 19, 2027"]
  tab.type("Gaps", "Closing in 60 days")
  expect tab.texts(css("#matches .title")) == [boat]
  tab.click(boat)
  expect tab.texts(css(":is(.findings, .gaps) :is(strong, p)")) == [
    "Missing from the US (ignoring spent applications)",
    "US 63/285,517 (spent, so ignored)",
    "PCT/US2025/033564 is pending, and may yet reach the US.",
    "A gap is closing in 60 days (ignoring spent applications)",
    "In the US",
    "Gap in the US: Open until Feb 19, 2027",
    "US 63/285,517 is spent, so this gap ignores it",
    "National phase of PCT/US2025/033564: Feb 19, 2027 (in 42 days)",
  ]
}

test "a spent application's mark is faded only while the switch is on, and the legend says why" {
  tab = open_rows(
    """
      US 1,Sail,Acme,PROVISIONAL application,expired,2020-01-01,,
      US 2,Sail,Acme,,expired,2020-06-01,US 1,
      PCT 3,Keel,Acme,,expired,2020-06-01,,
      """,
    "/?ask=",
  )
  expect tab.count(css(".faded")) == 0 and not tab.has_text(css(".legend"), "spent")
  tab.click(switch)
  expect tab.count(css(".place .mark")) == 3
  expect tab.attribute(css(".place .faded"), "data-tip") == "US 1, spent"
  expect tab.has_text(css(".legend .labeled:has(.faded)"), "spent, so ignored")
}

const forty_countries = """
  WO US CA MX BR EP GB FR IT ES NL CH SE FI CN KR IN AU AR AT
  BE CL CO CZ DK EG GR HU ID IE IL MY NO NZ PH PL PT SG TH ZA
  """

test "with 40 countries, the deadline stays in view, and the last country can be scrolled to" {
  set_time_limit(120s)
  width = each(1280, 1000, 390)
  deadline = "{"Reply to the examiner ".repeat(5)}@ 2099-01-01"
  rows =
    unicode.words(forty_countries).map(it => "{it} 1,Sail,Acme,,pending,2020-01-01,US 1,{deadline}")
  tab = open_rows(rows.join("\n"), "/?ask=")
  tab.resize(width, 900)
  for distance in [0.0, 5000.0] {
    tab.scroll_by(css(".coverage"), distance, 0)
    date = tab.bounding_box(css(".next .due"))
    expect date.x >= 0.0 and date.x + date.width <= F64(width)
  }

  last = tab.bounding_box(css("[data-country=ZA] .mark"))
  expect last.x + last.width <= F64(width)
  expect not last.overlaps(tab.bounding_box(css("tbody td:last-child")))
  expect not last.overlaps(tab.bounding_box(css(".name")))
}
