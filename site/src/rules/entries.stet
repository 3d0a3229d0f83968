// What's to be said about each listed family, which is worked out afresh from its ticks.
import time { Date }
import ./countries { in_order }
import ./deadlines { Due, calendar, lacks_deadline, records }
import ./family { Family }
import ./filing { Country, Filing }
import ./findings { Finding, findings_for }
import ./gaps { Gap, gap_in, gaps_in }
import ./homes { Homes }
import ./numbers { Number }
import ./search { Search }
import ./ticks { Tick, is_live_tick }

// `lit` has the ids of the filings that met a search, and `undated` those that lack a deadline.
pub data Entry {
  family: Family,
  ticks: List<Tick>,
  findings: List<Finding>,
  gaps: List<Gap>,
  lit: List<Text>,
  dues: List<Due>,
  undated: List<Number>,
}

pub fn entries_for(ticks: [Tick], families: [Family], today: Date) -> List<Entry> {
  // A ticked family is listed once, however many searches it was ticked from, and no other is.
  claim result.map(entry => entry.family) == families.filter(family => is_ticked(family, ticks))
  claim every entry in result { tells_deadlines(entry, today) }
  claim every entry in result {
    entry.ticks == ticks.filter(tick => is_live_tick(tick, entry.family))
  }

  own = ticks_by_family(ticks, families)
  var entries = List<Entry>()
  for home, family in families {
    invariant entries.map(entry => entry.family)
      == families[..home].filter(it => is_ticked(it, ticks))

    if not own[home].is_empty() { entries.push(entry_for(family, own[home], today)) }
  }

  entries
}

fn ticks_by_family(ticks: [Tick], families: [Family]) -> List<List<Tick>> {
  claim result.size == families.size and every at in 0..families.size {
    identical(result[at], ticks.filter(tick => is_live_tick(tick, families[at])))
  }

  homes = Homes(families)
  var own = List.filled(families.size, List<Tick>())
  for done, tick in ticks {
    invariant own.size == families.size and every at in 0..families.size {
      identical(own[at], ticks[..done].filter(it => is_live_tick(it, families[at])))
    }

    spec before = own
    listed = tick.listed(families, homes)
    for home in listed {
      invariant own.size == families.size and every at in 0..families.size {
        identical(
          own[at],
          if listed.has(at) and not _rest.has(at) { before[at] + [tick] } else { before[at] },
        )
      }

      own[home].push(tick)
    }
  }

  own
}

spec fn is_ticked(family: Family, ticks: [Tick]) -> Bool {
  any tick in ticks { is_live_tick(tick, family) }
}

// Whether the entry has every missing, overdue and next deadline, and only dates on record.
spec fn tells_deadlines(entry: Entry, today: Date) -> Bool {
  filings = entry.family.filings
  entry.undated == filings.filter(lacks_deadline).map(filing => filing.number)
    and entry.dues.all(due => filings.any(filing => records(filing, due)))
    and every filing in filings {
      every deadline in filing.deadlines {
        if deadline.due is some(date) and (date < today or is_next(date, filings, today)) {
          entry.dues.has(Due { number: filing.number, action: deadline.action, date })
        }
      }
    }
}

spec fn is_next(date: Date, filings: [Filing], today: Date) -> Bool {
  today <= date and every filing in filings {
    not filing.deadlines.any(it => it.due is some(other) and today <= other and other < date)
  }
}

fn entry_for(family: Family, ticks: List<Tick>, today: Date) -> Entry {
  claim result.family == family
    and identical(result.ticks, ticks)
    and tells_deadlines(result, today)

  searches = ticks.filter_map(it => it.question.search())
  var findings = List<Finding>()
  for finding in searches.flat_map(search => findings_for(family, search, today)) {
    if not findings.has(finding) { findings.push(finding) }
  }

  Entry {
    family,
    ticks,
    findings,
    gaps: gaps_found_by(searches, family, today),
    lit: searches.flat_map(search => search.highlighted_ids(family, today)),
    dues: worth_telling(calendar(family.filings), searches, today),
    undated: family.filings.filter(lacks_deadline).map(filing => filing.number),
  }
}

// Each search goes by its own switch, so their conditions can't be put together as one.
fn gaps_found_by(searches: [Search], family: Family, today: Date) -> List<Gap> {
  // Each gap is there once, however many searches find it.
  claim every country: Country {
    result.count(gap => gap.country == country)
      == Int(searches.any(it => it.finds_gap(family, country)))
  }

  claim every gap in result { gap == gap_in(family, gap.country, today) }

  gaps_in(family, in_order(searches.flat_map(it => it.gap_countries(family))), today)
}

// A client hears of what's overdue, what's next, and whatever else a search asked about.
fn worth_telling(dues: [Due], searches: [Search], today: Date) -> List<Due> {
  proved require every i in 1..dues.size { dues[i - 1].date <= dues[i].date }
  claim every due in result { dues.has(due) }
  claim every due in dues {
    result.has(due)
      == (not dues.any(other => today <= other.date and other.date < due.date)
        or searches.any(it => it.timing.has(due.date, today)))
  }

  next = dues.first_where(due => due.date >= today)?.date else today
  prove every due in dues {
    (due.date <= next) == not dues.any(other => today <= other.date and other.date < due.date)
  }

  dues.filter(due => due.date <= next or searches.any(it => it.timing.has(due.date, today)))
}
