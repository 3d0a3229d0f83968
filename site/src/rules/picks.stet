// The families that a clerk has picked for clients, and what's to be said about each.
import json { Json }
import time { Date }
import ./address { read_search, write_conditions }
import ./deadlines { Due, Timing, calendar, lacks_deadline, records }
import ./family { Family, clients_of }
import ./filing { Filing, Number }
import ./findings { Finding, findings_for }
import ./search { Search }

// A pick keeps the question and not its answer, so the list follows any change in the records.
pub data Pick { filing: Text, conditions: Text, timing: Timing }
pub Pick is Json

pub fn Pick.new(family: Family, search: Search) -> Pick {
  Pick { filing: family.id(), conditions: write_conditions(search.asked()), timing: search.timing }
}

pub fn Pick.is_for(self, family: Family, search: Search) -> Bool {
  family.has(@filing)
    and @timing == search.timing
    and @conditions == write_conditions(search.asked())
}

// `lit` has the ids of the filings that met a search, and `undated` those that lack a deadline.
pub data Entry {
  family: Family,
  findings: List<Finding>,
  lit: List<Text>,
  dues: List<Due>,
  undated: List<Number>,
}

pub fn entries_for(picks: [Pick], families: [Family], today: Date) -> List<Entry> {
  // A picked family is listed once, however many searches it was picked from, and no other is.
  claim result.map(entry => entry.family) == families.filter(family => is_picked(family, picks))
  claim every entry in result { tells_deadlines(entry, today) }

  var entries = List<Entry>()
  for family in families {
    own = picks.filter(pick => family.has(pick.filing))
    if own.is_empty() { continue }
    entries.push(
      entry_for(family, own.filter_map(it => read_search(it.conditions, it.timing, "")), today)
    )
  }

  entries
}

spec fn is_picked(family: Family, picks: [Pick]) -> Bool {
  any pick in picks {
    family.filings.any(filing => filing.number.id == pick.filing)
  }
}

// Whether the entry has every missing, overdue and next deadline, and only dates on record.
spec fn tells_deadlines(entry: Entry, today: Date) -> Bool {
  filings = entry.family.filings
  entry.undated == filings.filter(lacks_deadline).map(filing => filing.number)
    and entry.dues.all(due => filings.any(filing => records(filing, due)))
    and every filing in filings {
      every deadline in filing.deadlines {
        if deadline.due is some(date) and (date < today or is_next(date, filings, today)) {
          entry.dues.has(Due { number: filing.number, action: deadline.action, date })
        }
      }
    }
}

spec fn is_next(date: Date, filings: [Filing], today: Date) -> Bool {
  today <= date and every filing in filings {
    not filing.deadlines.any(it => it.due is some(other) and today <= other and other < date)
  }
}

fn entry_for(family: Family, searches: [Search], today: Date) -> Entry {
  claim result.family == family and tells_deadlines(result, today)

  var findings = List<Finding>()
  for finding in searches.flat_map(search => findings_for(family, search, today)) {
    if not findings.has(finding) { findings.push(finding) }
  }

  Entry {
    family,
    findings,
    lit: searches.flat_map(search => search.highlighted_ids(family, today)),
    dues: worth_telling(calendar(family.filings), searches, today),
    undated: family.filings.filter(lacks_deadline).map(filing => filing.number),
  }
}

// A client hears of what's overdue, what's next, and whatever else a search asked about.
fn worth_telling(dues: [Due], searches: [Search], today: Date) -> List<Due> {
  proved require every i in 1..dues.size { dues[i - 1].date <= dues[i].date }
  claim every due in result { dues.has(due) }
  claim every due in dues {
    result.has(due)
      == (not dues.any(other => today <= other.date and other.date < due.date)
        or searches.any(it => it.timing.has(due.date, today)))
  }

  next = dues.first_where(due => due.date >= today)?.date else today
  prove every due in dues {
    (due.date <= next) == not dues.any(other => today <= other.date and other.date < due.date)
  }

  dues.filter(due => due.date <= next or searches.any(it => it.timing.has(due.date, today)))
}

// The clients who get a sheet.
pub fn addressees(entries: [Entry]) -> List<Text> {
  claim every client: Text {
    result.has(client) == entries.any(entry => is_owner(client, entry.family))
  }

  clients_of(entries.flat_map(entry => entry.family.filings))
}

// What goes on one client's sheet.
pub fn entries_of(client: Text, entries: [Entry]) -> List<Entry> {
  // A family goes, whole, to each of its owners, and to nobody else.
  claim result == entries.filter(entry => is_owner(client, entry.family))

  entries.filter(entry => entry.family.clients().has(client))
}

spec fn is_owner(client: Str, family: Family) -> Bool {
  any filing in family.filings { filing.client == client }
}
