// Puts a search into a clerk's words.
import time { Date }
import ./condition { Condition }
import ./countries
import ./deadlines { Timing }
import ./family { Family }
import ./filing { Country }
import ./gaps { Gap, GapChoice, Route }
import ./numbers { Number }
import ./search { Search }

pub const made_up = "The filings are made up."
const ignoring_spent = "ignoring spent applications"
const uncounted = "doesn't count as a filing there"

// A phrase for each part of the search.
pub fn search_phrases(search: Search) -> List<Text> {
  var phrases = search.asked().map(condition_phrase)
  if search.timing != :whenever { phrases.push(timing_phrase(search.timing)) }
  if search.asked_gaps() != :whichever { phrases.push(gaps_phrase(search.gaps)) }
  if phrases.is_empty() { phrases.push("Every family") }
  if search.ignores_spent { phrases.push(capitalized(ignoring_spent)) }
  phrases
}

// An answer says so itself, since a sheet may have others beside it that count spent applications.
pub fn qualified(phrase: Str, search: Search) -> Text {
  if search.ignores_spent { "{phrase} ({ignoring_spent})" } else { phrase }
}

pub fn condition_phrase(condition: Condition) -> Text {
  status = series(condition.statuses.map(it => "{it.name}"), "or")
  (either, all) = (places(condition.countries, "or"), places(condition.countries, "and"))
  match (condition.quantifier, status != "", either != "") {
    (_, false, false) => "Tick a country or a status"
    (:some_of, true, true) => "{capitalized(status)} in {either}"
    (:some_of, true, false) => "{capitalized(status)} somewhere"
    (:some_of, false, true) => "Filed in {either}"
    (:all_of, true, true) => "Filed in {all}, with every filing there {status}"
    (:all_of, true, false) => "Every filing {status}"
    (:all_of, false, true) => "Filed in {all}"
    (:none_of, true, true) => "Nothing {status} in {either}"
    (:none_of, true, false) => "Nothing {status}"
    (:none_of, false, true) => "Missing from {all}"
  }
}

pub fn timing_phrase(timing: Timing) -> Text {
  match timing {
    :whenever => "Any deadline or none"
    :missing => "A deadline is missing"
    :overdue => "A deadline is overdue"
    else => "Due in the {timing.label.lower_ascii()}"
  }
}

pub fn gaps_phrase(gaps: GapChoice) -> Text {
  match gaps {
    :whichever => "Any gap or none"
    :check => "A gap needs a check"
    :covered => "A gap may be covered"
    :no_route => "A gap has no route on record"
    else => "A gap is {gaps.label.lower_ascii()}"
  }
}

// Why a family can't be ruled out.
pub fn doubt(search: Search, family: Family, today: Date) -> Text? {
  match (search.gaps_verdict(family, today), search.timing_verdict(family, today)) {
    (:in_doubt, :in_doubt) => "In doubt on gaps and deadlines"
    (:in_doubt, _) => "In doubt on gaps"
    (_, :in_doubt) => "In doubt on deadlines"
    else => none
  }
}

pub fn gap_heading(gap: Gap) -> Text { "Gap in {countries.name(gap.country)}: {gap.outlook.label}" }

// What a sheet's table says beside the country, if its only filings are spent.
pub fn spent_note(gap: Gap) -> Text? {
  if gap.spent.is_empty() { return none }
  ignored = gap.spent.filter(it => is_ignored(it, gap)).map(it => it.written)
  var notes =
    gap.spent.filter(it => not is_ignored(it, gap)).map(it => "spent {it.written} {uncounted}")
  if not ignored.is_empty() { notes.push("ignoring spent {series(ignored, "and")}") }
  notes.join("; ")
}

// A spent application can still be a route into its own country.
fn is_ignored(spent: Number, gap: Gap) -> Bool { not gap.routes.any(it => it.number == spent) }

// `date` is a route's, and follows the words.
pub data Reason { words: Text, date: Date? = none }

pub fn reasons(gap: Gap) -> List<Reason> {
  place = countries.name(gap.country)
  european = gap.european.map(it => Reason { words: "{it.written} is live, and reaches {place}" })
  unrecorded = gap.unrecorded.map(it => {
    relation = if it.country == gap.country { "is in" } else { "would reach" }
    Reason { words: "{it.written}, which is linked to but has no row, {relation} {place}" }
  })

  spent = gap.spent.map(it => {
    effect = if is_ignored(it, gap) { "so this gap ignores it" } else { "and {uncounted}" }
    Reason { words: "{it.written} is spent, {effect}" }
  })

  spent + european + gap.routes.map(route_reason) + unrecorded
}

fn route_reason(route: Route) -> Reason {
  name = match route.way {
    :pct => "National phase of {route.number.written}"
    :priority => "Priority year of {route.number.written}"
  }

  if route.date is none { return Reason { words: "{name}: no date recorded" } }
  Reason { words: "{name}:", date: route.date }
}

pub fn byline(family: Family) -> Text {
  "{family.clients().join(", ")} · {family.filings.size.with_noun("filing", "filings")}"
}

pub fn places(codes: [Country], conjunction: Str) -> Text {
  series(codes.map(code => countries.name(code)), conjunction)
}

pub fn time_left(date: Date, today: Date) -> Text {
  days: Int = time.days_between(today, date)
  if days == 0 { return "today" }
  span = days.abs().with_noun("day", "days")
  if days < 0 { "{span} overdue" } else { "in {span}" }
}

fn series(items: [Text], conjunction: Str) -> Text {
  if items.size < 2 { return items.join("") }
  last = items.size - 1
  "{items[..last].join(", ")} {conjunction} {items[last]}"
}

fn capitalized(word: Str) -> Text {
  initial = word.first_bytes(1)
  "{initial.upper_ascii()}{word.strip_prefix(initial) else word}"
}
