import test_tabs { BrowserTab, css, open_tab, wait }
import ./helpers { in_days, open_mixed_deadlines, open_rows, two_routes }

with test_tabs

test "a result opens into its tree, with the filings that met the search highlighted" {
  tab = open_tab("/")
  tab.click("Self-feathering tidal turbine blade")
  expect tab.is_visible("Halyard Marine · 9 filings")
  expect tab.count(css(".node")) == 9 and tab.count(css("tbody tr")) == 9
  expect tab.texts(css(".node.lit .serial")) == ["EP 22803850.7", "US 18/651,929", "EP 23715700.7"]
  expect tab.texts(css(".node.lit .when"))
    == ["Due Feb 24, 2027", "Due Jan 27, 2027", "Due Jul 23, 2027"]
  expect tab.count(css("mark")) == 3
  expect tab.texts(css(".node:has(.flag) .serial")) == ["KR 2022-7023120"]
  expect tab.texts(css(".deadlines .badge")) == ["No deadline recorded"]
  expect tab.texts(css(".findings p")) == [
    "US 18/651,929 (granted)",
    "EP 22803850.7 (pending)",
    "EP 23715700.7 (pending)",
    "No filing on record in Japan",
  ]
}

test "the search comes along to a family, and back again" {
  tab = open_tab("/?ask=some.CA.pending&due=next_90")
  tab.click("Sand battery with helical heat exchanger")
  expect tab.texts(css(".node.lit .serial")) == ["EP 22857623.1", "CA 3,116,383"]
  expect tab.texts(css(".unrecorded .serial")) == ["FI 20215947"]
  expect tab.is_visible("Kiln & Coil · 4 filings")
  tab.click("Back to the search")
  expect tab.texts(css("h1 span")) == ["Pending in Canada", "Due in the next 90 days"]
}

test "a line runs from an earlier application's card to that of the filing which links to it" {
  tab = open_tab("/families/DE102022129220")
  expect tab.attribute(css("g:has(> .unrecorded)"), "transform") == "translate(24 116)"
  expect tab.attribute(css(".board svg > g:nth-of-type(4)"), "transform") == "translate(288 300)"
  expect tab.attribute(css(".tie:last-of-type"), "d") == "M236 152 c26 0 26 184 52 184"
}

test "a near miss shows what stands in its way" {
  tab = open_tab("/")
  tab.click("Dissolving stent of magnesium braid")
  expect tab.texts(css(".unmet strong")) == ["Not met: Missing from Japan"]
  expect tab.has_text(css(".unmet p"), "(abandoned)")
}

test "a link to a filing that isn't recorded says so" {
  expect open_tab("/families/FI20215947").is_visible("That filing isn't in these records.")
}

test "a link that skips a generation runs between the cards, and is in the table" {
  tab = open_tab("/families/US19227964")
  expect tab.attribute(css(".tie:last-of-type"), "d")
    == "M236 244 c26 0 26 138 52 138 H764 c26 0 26 46 52 46"
  expect tab.texts(css("tbody tr:last-of-type td:nth-of-type(5) div > div"))
    == ["US 18/787,967", "US 63/346,876"]
  expect tab.texts(css(".deadlines .badge")) == ["No date recorded"]
}

test "a gap that a pending international application may fill has a caution" {
  tab = open_tab("/?ask=none.JP")
  tab.click("Kelp-seeding drone boat")
  expect tab.texts(css(".caution")) == ["PCT/US2025/033564 is pending, and may yet reach Japan."]
}

test "a None has its filings' cautions and then its links', and gaps only where nothing was filed" {
  tab = open_rows(
    """
      PCT/US2024/012345,Sail,Acme,,pending,2024-03-01,JP 2023-7,
      EP 2,Sail,Acme,,granted,2024-06-01,PCT/US2024/012345,
      JP 2024-8,Sail,Acme,,refused,2024-07-01,PCT/US2024/012345,
      """,
    "/families/EP2?ask=none.DE.JP.TW.granted",
  )
  expect tab.texts(css(".caution")) == [
    "PCT/US2024/012345 is pending, and may yet reach Germany and Japan.",
    "EP 2 may cover Germany.",
    "JP 2023-7 is linked to, but isn't in the records.",
  ]
  expect tab.texts(css(".gaps strong"))
    == ["Gap in Germany: May be covered", "Gap in TW: No route on record"]
}

test "a card shows the deadline that was asked for, and flags an undated one beside a dated" {
  tab = open_mixed_deadlines("/families/EP1?ask=&due=next_30")
  expect tab.texts(css(".node .serial")) == ["US 1", "EP 1"]
  expect tab.texts(css(".node.lit .serial")) == ["US 1"]
  expect tab.count(css(".node .late")) == 0
  expect tab.texts(css(".node:has(.flag) .serial")) == ["EP 1"]
  expect tab.texts(css(".deadlines small")) == ["(5 days overdue)", "(in 20 days)", "(in 99 days)"]
  tab.visit("/families/EP1?ask=")
  expect tab.texts(css(".node:has(.late) .serial")) == ["US 1"]
}

test "a gap's outlook comes with its route's number and date" {
  tab = open_tab("/?ask=none.JP.TW")
  tab.click("Kelp-seeding drone boat")
  expect tab.texts(css(".gaps :is(strong, p)")) == [
    "Gap in Japan: Open until Feb 19, 2027",
    "National phase of PCT/US2025/033564: Feb 19, 2027 (in 42 days)",
    "Gap in TW: No route on record",
  ]
  tab.visit("/families/US63905565?ask=none.JP")
  expect tab.texts(css(".gaps :is(strong, p)"))
    == ["Gap in Japan: Check", "Priority year of US 63/905,565: no date recorded"]
}

test "a gap has all its routes, and not just the one that dates it" {
  tab = open_rows(two_routes(10), "/families/GB1?ask=none.JP")
  expect tab.texts(css(".gaps small")) == ["(in 10 days)", "(in 500 days)"]
}

test "a past route is given, though it leaves one gap open by another and one to check" {
  tab = open_rows(two_routes(-1), "/families/GB1?ask=none.JP.TW")
  expect tab.texts(css(".gaps li:has(.is-open) small")) == ["(1 day overdue)", "(in 500 days)"]
  expect tab.texts(css(".gaps li:has(.is-check) :is(strong, small)"))
    == ["Gap in TW: Check", "(1 day overdue)"]
}

test "a gap names an application that has no row" {
  tab = open_rows(
    """
      US 1,Sail,Acme,,granted,{in_days(-730)},JP 2019-1,
      US 2,Keel,Acme,,granted,{in_days(-730)},PCT/US2019/026513,
      """,
    "/families/US1?ask=none.CA.JP",
  )
  expect tab.texts(css(".gaps :is(strong, p)")) == [
    "Gap in Canada: No route on record",
    "Gap in Japan: May be covered",
    "JP 2019-1, which is linked to but has no row, is in Japan",
  ]
  tab.visit("/families/US2?ask=none.CA.JP.TW")
  expect tab.texts(css(".gaps :is(strong, p)")) == [
    "Gap in Canada: Check",
    "PCT/US2019/026513, which is linked to but has no row, would reach Canada",
    "Gap in Japan: Check",
    "PCT/US2019/026513, which is linked to but has no row, would reach Japan",
    "Gap in TW: No route on record",
  ]
}

test "a gap that may be covered has its other reasons too, on its page and on the sheet" {
  tab = open_rows(
    """
      PCT 1,Sail,Acme,,pending,{in_days(-730)},EP 70,File demand @ {in_days(10)}
      EP 1,Sail,Acme,,granted,{in_days(-730)},PCT 1,
      """,
    "/families/PCT1?ask=none.DE",
  )
  said: List<Text> = [
    "Gap in Germany: May be covered",
    "EP 1 is live, and reaches Germany",
    "National phase of PCT 1: no date recorded",
    "EP 70, which is linked to but has no row, would reach Germany",
  ]
  expect tab.texts(css(".gaps :is(strong, p)")) == said
  tab.click("Add to the client list")
  tab.visit("/list")
  expect tab.texts(css("article .gaps :is(strong, p)")) == said
}

// Whether the cards are all wholly inside the tree's frame.
fn are_in_view(tab: BrowserTab, cards: Str) -> Bool {
  frame = tab.bounding_box(css(".board"))
  tab.bounding_boxes(css("{cards} > rect")).all(
    it => frame.x <= it.x
      and it.x + it.width <= frame.x + frame.width
      and frame.y <= it.y
      and it.y + it.height <= frame.y + frame.height
  )
}

test "on a phone, a tree starts at full size on a highlighted filing, and is printed whole" {
  set_time_limit(120s)
  (width, height) = each((390, 800), (844, 390))
  tab = open_tab("/families/US63346876?ask=some.IN")
  tab.click("Add to the client list")
  tab.resize(width, height)
  tab.visit(each("/families/US63346876?ask=some.IN", "/list"))
  wait(1s)
  expect 210.0 <= tab.bounding_box(css(".node.lit > rect")).width <= 216.0
  expect are_in_view(tab, ".node.lit") and not are_in_view(tab, ".node")
  tab.set_printing(true)
  expect are_in_view(tab, ".node")
}

test "a tree starts whole on a wide screen, and can be shown whole on a phone" {
  set_time_limit(120s)
  tab = open_tab("/families/US63346876")
  for width in [1000, 390, 1000] {
    tab.resize(width, 800)
    wait(1s)
    expect are_in_view(tab, ".node") == (width == 1000)
  }

  tab.resize(390, 800)
  tab.click("Show all")
  wait(1s)
  expect are_in_view(tab, ".node")
}

test "paper has the screen's numbers and highlights, whatever a tree's size and zoom" {
  set_time_limit(120s)
  count = each(3, 30)
  rows = List.filled_by(
    count,
    n => "{if n % 3 == 0 { "EP" } else { "US" }} {n},,,,granted,2020-01-01,CA 1,",
  )
  tab = open_rows(rows.join("\n"), "/families/EP0?ask=some.EP")
  tab.click("Add to the client list")
  tab.visit(each("/families/EP0?ask=some.EP", "/list"))
  (numbers, lit) = (tab.texts(css(".serial")), tab.texts(css(".lit .serial")))
  expect numbers.size == count + 1 and lit.size == count / 3
  tab.click("Zoom in")
  wait(1s)
  tab.resize(660, 900)
  tab.set_printing(true)
  expect tab.texts(css(".serial")) == numbers and tab.texts(css(".lit .serial")) == lit
  expect not tab.is_visible(css(".board")) or are_in_view(tab, ".node")
}

test "a tree prints as a list once it's over 5 cards wide or 13 tall" {
  set_time_limit(120s)
  (is_chain, later_count, line_count) =
    each((true, 4, 0), (true, 5, 6), (false, 13, 0), (false, 14, 15))
  rows = List.filled_by(later_count + 1, n => {
    link = if n == 0 { "" } else { "US {if is_chain { n - 1 } else { 0 }}" }
    "US {n},Sail,Acme,,granted,2020-01-01,{link},"
  })

  tab = open_rows(rows.join("\n"), "/families/US0?ask=")
  tab.set_printing(true)
  expect tab.count(css(".printed li")) == line_count
  expect tab.is_visible(css(".board")) == (line_count == 0)
}
