import ./condition { Quantifier }
import ./family { families_of }
import ./filing { Deadline, Status }
import ./gaps { Outlook }
import ./helpers { due, due_in, in_days, provisional, row, search_of, today }

fn families() -> List<Family> {
  families_of([
    row("US 1", status: :granted, deadlines: [due("2029-01-01")]),
    row("EP 1", earlier: ["US 1"], deadlines: [due("2028-01-01")]),
    row("CN 1", earlier: ["US 1"], deadlines: [due("2027-01-20")]),
    row("US 2", status: :granted, client: "Brill"),
    row("EP 2", earlier: ["US 2"], deadlines: [due("2028-01-01")]),
    row("US 3", status: :granted, deadlines: [due("2029-01-01")]),
    // This family has both countries and both statuses, but the wrong way round.
    row("US 4"),
    row("EP 4", status: :granted, earlier: ["US 4"]),
  ])
}

const question = Search {
  conditions: [
    Condition { countries: ["US"], statuses: [:granted] },
    Condition { countries: ["EP"], statuses: [:pending] },
  ],
}

fn answered(search: Search) -> List<Text> {
  answer = search.answer(families(), today)
  [answer.matches, answer.unsure, answer.near_misses].map(
    it => it.map(one => "{one.id()}").join(" ")
  )
}

test "a family has to meet every condition" {
  expect answered(question) == ["US1 US2", "", "US3"]
  expect answered(Search {}) == ["US1 US2 US3 US4", "", ""]
}

test "any member's deadline counts, and a missing one is set aside" {
  expect answered(Search { ..question, timing: :next_30 }) == ["US1", "US2", ""]
  expect answered(Search { ..question, timing: :missing }) == ["US2", "", ""]
}

test "a jointly owned family is found for each of its clients" {
  expect answered(Search { ..question, client: "Brill" }) == ["US2", "", ""]
  expect answered(Search { ..question, client: "Acme" }) == ["US1 US2", "", "US3"]
}

test "another client's family isn't among those that can't be ruled out" {
  expect answered(Search { timing: :next_30 }) == ["US1", "US2 US4", ""]
  expect answered(Search { timing: :next_30, client: "Brill" }) == ["", "US2", ""]
}

test "a blank condition doesn't make a near miss of a family that fails the only other" {
  expect answered(Search { conditions: [Condition { countries: ["CN"] }, Condition {}] })
    == ["US1", "", ""]
}

test "only a condition that the family meets lights a filing, and None lights nothing" {
  (conditions, timing, lit) = each(
    ("some.US.EP.pending", Timing.whenever, "EP2"),
    ("all.US.EP", Timing.whenever, "US2 EP2"),
    ("all.US.EP.granted", Timing.whenever, ""),
    ("none.US_none.JP_some", Timing.whenever, ""),
    ("", Timing.missing, "US2"),
  )
  search = search_of(conditions, timing: timing)
  expect search.highlighted_ids(families()[1], today).join(" ") == lit
}

test "a filing is highlighted for a condition or for a deadline" {
  (timing, expected) = each((Timing.whenever, 2), (Timing.next_30, 3))
  (search, first) = (Search { ..question, timing }, families()[0])
  expect search.highlighted_among(first.filings, first, today).size == expected
}

// There are only six applications, so that rows often repeat one and links often meet.
type Serial = Int where 0 <= it < 6
data Recorded { serial: Serial, earlier: Serial?, status: Status }

fn id_of(serial: Serial) -> Text { "{if serial % 2 == 0 { "US" } else { "JP" }}{serial}" }

// A slow model of a family, which takes in its neighbors over and over.
fn relatives(start: Serial, records: [Recorded]) -> Set<Serial> {
  var reached = Set<Serial>()
  reached.add(start)
  for _ in 0..6 {
    for record in records {
      earlier = record.earlier else continue
      if reached.has(earlier) { reached.add(record.serial) }
      if reached.has(record.serial) { reached.add(earlier) }
    }
  }

  reached
}

test "a search of raw rows agrees with a slow model" (
  records: List<Recorded>,
  quantifier: Quantifier,
  status: Status,
) {
  rows = records.map(it => row(id_of(it.serial), status: it.status, earlier: [
    id_of(it.earlier else it.serial),
  ]))
  search = Search { conditions: [Condition { quantifier, countries: ["US"], statuses: [status] }] }
  matches = search.answer(families_of(rows), today).matches
  for record in records {
    related = relatives(record.serial, records)
    in_us = Map
      .of(
        records.filter(it => related.has(it.serial) and it.serial % 2 == 0),
        it => (it.serial, it.status),
      )
      .values()
    is_expected = match quantifier {
      :some_of => in_us.has(status)
      :none_of => not in_us.has(status)
      :all_of => in_us.size > 0 and in_us.all(it => it == status)
    }

    expect matches.count(family => family.has(id_of(record.serial))) == Int(is_expected)
  }
}

// The heading that the rows' one family is under, and the filings that are highlighted.
fn heading(
  rows: [Filing],
  conditions: Str,
  gaps: GapChoice,
  timing: Timing = :whenever,
  ignores_spent: Bool = false,
) -> Text {
  search = search_of(conditions, timing: timing, gaps: gaps, ignores_spent: ignores_spent)
  families = families_of(rows)
  answer = search.answer(families, today)
  name = "match".repeat(answer.matches.size)
    + "unsure".repeat(answer.unsure.size)
    + "near".repeat(answer.near_misses.size)
  if name == "" {
    ""
  } else {
    "{name} {search.highlighted_ids(families[0], today).join(" ")}".trim()
  }
}

test "Closing has both today and its last day in it" {
  (gaps, days) = each(
    (GapChoice.closing_30, 30),
    (GapChoice.closing_60, 60),
    (GapChoice.closing_90, 90),
    (GapChoice.closing_180, 180),
  )
  (written, action, id) =
    each(("PCT 1", "Enter National Stage", "PCT1"), ("GB 1", "Priority year ends", "GB1"))
  status: Status = if id == "GB1" { :abandoned } else { :pending }
  expect [-1, 0, days, days + 1].map(
    it => heading([row(written, status: status, deadlines: [due_in(action, it)])], "none.JP", gaps)
  ) == ["unsure", "match {id}", "match {id}", ""]
}

fn lapsed_priority() -> List<Filing> {
  [
    row("GB 1", deadlines: [due_in("Priority year ends", -1)]),
    row("PCT 1", earlier: ["GB 1"], deadlines: [due_in("Enter national phase", 500)]),
  ]
}

test "one gap is enough to meet the choice, and only its routes are highlighted" {
  rows = lapsed_priority()
  expect heading(rows, "none.JP.TW", :open) == "match GB1 PCT1"
  expect heading(rows, "none.JP.TW", :check) == "match GB1"
  expect heading(rows, "none.JP.TW", :whichever) == "match"
  expect heading(rows, "none.JP.TW", :closing_180) == "unsure"
  expect heading(rows, "none.JP.TW", :covered) == ""
    and heading(rows, "none.JP", :closing_180) == ""
}

test "a near miss has to meet the choice, and not just be in doubt" {
  rows = lapsed_priority()
  expect heading(rows, "none.JP.TW_some.KR", :open) == "near GB1 PCT1"
  expect heading(rows, "none.JP.TW_some.KR", each(GapChoice.no_route, GapChoice.closing_180)) == ""
}

test "a live European filing is highlighted for a gap that it may cover" {
  rows = lapsed_priority()
    + [row("EP 1", earlier: ["GB 1"]), row("EP 2", status: :refused, earlier: ["GB 1"])]
  expect heading(rows, "none.DE.JP", :covered) == "match GB1 PCT1 EP1"
  expect heading(rows, "none.DE.JP", :open) == "match GB1 PCT1"
}

test "doubt about one filter is no excuse for failing the other" {
  expect heading(lapsed_priority(), "none.TW", :open, timing: :overdue) == "unsure GB1"
  expect heading(lapsed_priority(), "none.TW", :open, timing: :next_30) == ""
  expect heading([row("US 1")], "none.TW", :no_route, timing: :next_30) == "unsure"
  expect heading([row("US 1")], "none.TW", :open, timing: :next_30) == ""
}

test "the choice is ignored only while no None names a country" {
  expect heading([row("US 1")], each("", "none", "none.granted"), :open) == "match"
  expect heading([row("US 1")], "none.US.granted", each(GapChoice.open, GapChoice.no_route)) == ""
}

// The heading and highlights with the switch off, and then with it on.
fn off_and_on(
  rows: [Filing],
  conditions: Str,
  gaps: GapChoice = :whichever,
  timing: Timing = :whenever,
) -> Text {
  [false, true]
    .map(is_on => heading(rows, conditions, gaps, timing: timing, ignores_spent: is_on))
    .join("|")
}

test "an earlier US filing spoils All granted, unless it's a provisional that expired" {
  (kind, status, said) = each(
    ("PROVISIONAL application", Status.expired, "|match US2"),
    ("Non-provisional", Status.expired, "|"),
    ("", Status.expired, "|"),
    ("Provisional", Status.abandoned, "|"),
  )
  rows = [row("US 1", status: status, kind: kind), row("US 2", status: :granted, earlier: ["US 1"])]
  expect off_and_on(rows, "all.US.granted") == said
}

test "an expired PCT application is a lost right until another filing links to it" {
  pct = row("PCT 1", status: :expired)
  expect off_and_on([pct], "some.expired") == "match PCT1|match PCT1"
  expect off_and_on([pct, row("JP 1", status: :granted, earlier: ["PCT 1"])], "some.expired")
    == "match PCT1|"
}

test "a spent application neither meets nor spoils a condition, and isn't lit by one" {
  (conditions, said) = each(
    ("some.US", "match US1|"),
    ("all.US", "match US1|"),
    ("none.US", "|match"),
    ("none.expired", "|match"),
    ("all.pending", "|match JP1"),
    ("some.US.JP", "match US1 JP1|match JP1"),
    ("some.US_some.JP", "match US1 JP1|near JP1"),
  )
  expect off_and_on([provisional("US 1"), row("JP 1", earlier: ["US 1"])], conditions) == said
}

test "a family of only spent applications isn't all granted, or all expired" {
  rows = [provisional("US 1", earlier: ["US 2"]), provisional("US 2", earlier: ["US 1"])]
  expect off_and_on(rows, "all.granted") == "|"
  expect off_and_on(rows, "all.expired") == "match US1 US2|"
  expect off_and_on(rows, "none.US", gaps: :no_route) == "|match"
}

test "a spent application keeps its priority right, its deadlines and its links" {
  rows = [
    provisional("US 1", earlier: ["FR 7"], deadlines: [due_in("Priority year ends", 9)]),
    row("GB 1", status: :refused, earlier: ["US 1"]),
  ]
  expect off_and_on(rows, "none.JP", gaps: :open) == "match US1|match US1"
  expect off_and_on(rows, "none.US", gaps: :open) == "|match US1"
  expect off_and_on(rows, "none.FR", gaps: :covered) == "match US1|match US1"
  expect off_and_on(rows, "", timing: :next_30) == "match US1|match US1"
}

test "a spent application isn't taken for one that has no row" {
  rows = [
    provisional("US 1"),
    row("PCT 1", status: :expired, earlier: ["US 1"]),
    row("JP 1", earlier: ["PCT 1"]),
  ]
  expect off_and_on(rows, each("none.US", "none.WO"), gaps: :no_route) == "|match"
}

// The rest is a slow model of gaps, which follows README.md and shares no code with the rules.
table Place | code: Str | by_pct: Bool | by_ep: Bool {
  wo        | "WO"      | false        | false
  ep        | "EP"      | true         | false
  de        | "DE"      | true         | true
  jp        | "JP"      | true         | false
  tw        | "TW"      | false        | false
}

table Action | written: Str {
  phase      | "Enter National Phase"
  stage      | "US national stage entry"
  year       | "PRIORITY YEAR ends"
  other      | "File priority document"
}

table When  | days: Int? {
  undated   | none
  yesterday | -1
  now       | 0
  day_30    | 30
  day_31    | 31
  day_180   | 180
  far       | 900_000
}

// `link` is the country of an application that has no row.
data Drawn {
  place: Place,
  status: Status,
  is_provisional: Bool,
  is_recent: Bool,
  link: Place?,
  deadlines: List<(Action, When)>,
}

// Each filing after the first links to the one before it.
fn drawn_rows(drawn: [Drawn]) -> List<Filing> {
  List.filled_by(drawn.size, at => {
    it = drawn[at]
    var links = List<Text>()
    if at > 0 { links.push("{drawn[at - 1].place.code} {at - 1}") }
    if it.link is some(place) { links.push("{place.code} 999") }
    row(
      "{it.place.code} {at}",
      status: it.status,
      earlier: links.map(link => link[..]),
      deadlines: it.deadlines.map(((action, when)) => Deadline {
        action: action.written,
        due: when.days.map(in_days),
      }),
      filed: "{in_days(if it.is_recent { -366 } else { -367 })}",
      kind: if it.is_provisional { "Provisional filing" } else { "Non-provisional" },
    )
  })
}

// The positions of the filings that a search goes by. Only the last has no link to it.
fn model_counted(drawn: [Drawn], ignores_spent: Bool) -> List<Int> {
  var counted = List<Int>()
  for at, it in drawn {
    was_spent =
      it.status == :expired and at < drawn.size - 1 and (it.place == :wo or it.is_provisional)
    if not (ignores_spent and was_spent) { counted.push(at) }
  }

  counted
}

// `helpers` has the positions of the routes and the European filings.
data Modeled { outlook: Outlook, days: Int?, helpers: List<Int> }

fn model_gap(drawn: [Drawn], place: Place) -> Modeled {
  var dates = List<Int?>(), helpers = List<Int>(), is_covered = false, has_link = false
  for at, it in drawn {
    years = it.deadlines.filter(one => one.0 == :year)
    phases = it.deadlines.filter(one => one.0 is :phase | :stage)
    is_pct = it.place == :wo and it.status == :pending and place.by_pct
    is_priority = years.size > 0 or (at == 0 and it.link is none and it.is_recent)
    is_european = it.place == :ep and it.status is :granted | :pending and place.by_ep
    if is_pct { dates.push(phases.filter_map(one => one.1.days).min()) }
    if is_priority { dates.push(years.filter_map(one => one.1.days).min()) }
    if is_pct or is_priority or is_european { helpers.push(at) }
    if is_european or it.link == place { is_covered = true }
    if (it.link == :wo and place.by_pct) or (it.link == :ep and place.by_ep) { has_link = true }
  }

  days = dates.filter_map(it => it).filter(it => it >= 0).min()
  if is_covered { return Modeled { outlook: :covered, days: none, helpers } }
  if days is not none { return Modeled { outlook: :open, days, helpers } }
  Modeled { outlook: if dates.size > 0 or has_link { :check } else { :no_route }, days, helpers }
}

fn model_meets(choice: GapChoice, gap: Modeled) -> Bool {
  window = choice.name.strip_prefix("closing_") else return choice.name == gap.outlook.name
  gap.days is some(days) and days <= (window.to_int() else panic("it's a number"))
}

test "outlooks, headings and highlights agree with a slow model" (
  first: Drawn,
  more: (Drawn?, Drawn?),
  named: (Place, Place),
  ignores_spent: Bool,
) {
  drawn = [first] + [more.0, more.1].filter_map(it => it)
  expect_modeled_gaps(drawn, named, ignores_spent)
}

// Few drawn filings are spent, so here the first is expired, has a link to it and is in a None.
test "they agree with it too where a None names an expired filing's country" (
  first: Drawn,
  second: Drawn,
  other: Place,
) {
  expect_modeled_gaps([Drawn { ..first, status: :expired }, second], (first.place, other), true)
}

fn expect_modeled_gaps(drawn: [Drawn], named: (Place, Place), ignores_spent: Bool) {
  counted = model_counted(drawn, ignores_spent).map(at => drawn[at])
  rows = drawn_rows(drawn)
  family = families_of(rows)[0]

  // Where the family has a filing, this None has no gap, and is met unless that's refused.
  asked = "none.{named.0.code}.refused_none.{named.1.code}.refused"
  failed =
    [named.0, named.1].count(place => drawn.any(it => it.place == place and it.status == :refused))
  gaps = Place.all
    .filter(
      place => (place == named.0 or place == named.1) and counted.all(it => it.place != place)
    )
    .map(place => model_gap(drawn, place))
  search = search_of(asked, ignores_spent: ignores_spent)
  expect search.gaps_of(family, today).map(it => (it.outlook, it.closing?.date))
    == gaps.map(it => (it.outlook, it.days.map(in_days)))

  for choice in GapChoice.all {
    chosen = gaps.filter(gap => model_meets(choice, gap))
    is_met = choice == :whichever or chosen.size > 0
    asks_open = choice == :open or choice.name.starts_with("closing")
    is_doubted = not is_met and asks_open and gaps.any(it => it.outlook == :check)
    narrowed = Search { ..search, gaps: choice }
    answer = narrowed.answer([family], today)
    expect answer.matches.size == Int(failed == 0 and is_met)
    expect answer.unsure.size == Int(failed == 0 and is_doubted)
    expect answer.near_misses.size == Int(failed == 1 and is_met)

    lit = narrowed.highlighted_ids(family, today)
    for at, filing in rows {
      expect lit.has(filing.number.id) == chosen.any(gap => gap.helpers.has(at))
    }
  }
}

test "conditions agree with a slow model, with the switch on or off" (
  first: Drawn,
  more: (Drawn?, Drawn?),
  quantifier: Quantifier,
  place: Place?,
  status: Status,
) {
  drawn = [Drawn { ..first, status: :expired }] + [more.0, more.1].filter_map(it => it)
  rows = drawn_rows(drawn)
  family = families_of(rows)[0]
  statuses: List<Status> = each([status], [status, Status.expired])
  condition = Condition {
    quantifier,
    countries: [place].filter_map(it => it.map(one => "{one.code}")),
    statuses,
  }

  for ignores_spent in [false, true] {
    there =
      model_counted(drawn, ignores_spent).filter(at => place is none or place == drawn[at].place)
    fitting = there.filter(at => statuses.has(drawn[at].status))
    is_expected = match quantifier {
      :some_of => fitting.size > 0
      :none_of => fitting.size == 0
      :all_of => there.size > 0 and fitting == there
    }

    search = Search { conditions: [condition], ignores_spent }
    expect search.answer([family], today).matches.size == Int(is_expected)
    lit = search.highlighted_ids(family, today)
    for at, filing in rows {
      expect lit.has(filing.number.id) == (is_expected and fitting.has(at))
    }
  }
}
