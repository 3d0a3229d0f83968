// The families that a clerk has picked for clients, and what's to be said about each.
import json { Json }
import time { Date }
import ./address { read_search, write_conditions }
import ./deadlines { Due, Timing, calendar, lacks_deadline }
import ./family { Family, clients_of }
import ./filing { Number }
import ./findings { Finding, findings_for }
import ./search { Search }

// A pick keeps the question and not its answer, so the list follows any change in the records.
pub data Pick { filing: Text, conditions: Text, timing: Timing }
pub Pick is Json

pub fn Pick.new(family: Family, search: Search) -> Pick {
  Pick { filing: family.id(), conditions: write_conditions(search.asked()), timing: search.timing }
}

pub fn Pick.is_for(self, family: Family, search: Search) -> Bool {
  family.has(@filing)
    and @timing == search.timing
    and @conditions == write_conditions(search.asked())
}

// `lit` has the ids of the filings that met a search, and `undated` those that lack a deadline.
pub data Entry {
  family: Family,
  findings: List<Finding>,
  lit: List<Text>,
  dues: List<Due>,
  undated: List<Number>,
}

// A family is listed once, however many searches it was picked from.
pub fn entries_for(picks: [Pick], families: [Family], today: Date) -> List<Entry> {
  var entries = List<Entry>()
  for family in families {
    own = picks.filter(pick => family.has(pick.filing))
    if own.is_empty() { continue }
    entries.push(
      entry_for(family, own.filter_map(it => read_search(it.conditions, it.timing, "")), today)
    )
  }

  entries
}

fn entry_for(family: Family, searches: [Search], today: Date) -> Entry {
  var findings = List<Finding>()
  for finding in searches.flat_map(search => findings_for(family, search, today)) {
    if not findings.has(finding) { findings.push(finding) }
  }

  Entry {
    family,
    findings,
    lit: searches.flat_map(search => search.highlighted_ids(family, today)),
    dues: worth_telling(calendar(family.filings), searches, today),
    undated: family.filings.filter(lacks_deadline).map(filing => filing.number),
  }
}

// A client hears of what's overdue, what's next, and whatever else a search asked about.
fn worth_telling(dues: [Due], searches: [Search], today: Date) -> List<Due> {
  next = dues.first_where(due => due.date >= today)?.date else today
  dues.filter(due => due.date <= next or searches.any(it => it.timing.has(due.date, today)))
}

// The clients who get a sheet.
pub fn addressees(entries: [Entry]) -> List<Text> {
  claim every client: Text {
    result.has(client) == entries.any(entry => is_owner(client, entry.family))
  }

  clients_of(entries.flat_map(entry => entry.family.filings))
}

// What goes on one client's sheet.
pub fn entries_of(client: Text, entries: [Entry]) -> List<Entry> {
  // A family goes, whole, to each of its owners, and to nobody else.
  claim result == entries.filter(entry => is_owner(client, entry.family))

  entries.filter(entry => entry.family.clients().has(client))
}

spec fn is_owner(client: Str, family: Family) -> Bool {
  any filing in family.filings { filing.client == client }
}
