// Which of the listed families go on each client's sheet.
import ./clients { client_key, no_client }
import ./entries { Entry }
import ./family { clients_of }
import ./gaps { Gap }
import ./ticks { others_filings }

// The clients who get a sheet.
pub fn addressees(entries: [Entry]) -> List<Text> {
  claim every client: Text {
    result.has(client) == entries.any(entry => is_meant_for(client, entry))
  }

  clients_of(
    entries.flat_map(entry => entry.family.filings.filter(it => is_kept(entry, it.client)))
  )
}

// `shown` is all that's drawn, copied, downloaded or printed. Only the clerk sees `held`.
pub data Sheet { shown: List<Entry>, held: List<Entry> }

pub fn sheet_for(client: Text, entries: [Entry]) -> Sheet {
  // A family goes, whole, to each owner that it wasn't removed from, and to nobody else.
  claim result.shown == entries.filter(it => is_meant_for(client, it) and not must_hold(client, it))
  claim result.held == entries.filter(it => is_meant_for(client, it) and must_hold(client, it))

  // No sheet shows another client's filing unless the clerk included that very filing there,
  // knowing whose it was.
  claim every entry in result.shown {
    every filing in entry.family.filings {
      filing.client == client or filing.client == no_client or any tick in entry.ticks {
        tick.choices.get(client_key(client)) is some(:inclusion(named))
          and named.get(filing.number.id) == client_key(filing.client)
      }
    }
  }

  var shown = List<Entry>(), held = List<Entry>()
  for entry in entries {
    if not is_for(entry, client) { continue }
    if is_held(entry, client) { held.push(entry) } else { shown.push(entry) }
  }

  Sheet { shown, held }
}

// A row of the table that opens a sheet.
pub data GapRow { title: Text, gap: Gap }

// The sort is stable, so ties keep the order of the entries, and then of each one's gaps.
pub fn gap_rows(entries: [Entry]) -> List<GapRow> {
  claim is_permutation(result, entries.flat_map(entry => entry.gaps.map(gap => GapRow {
    title: entry.family.title(),
    gap,
  })))

  claim every i in 1..result.size { may_precede(result[i - 1].gap, result[i].gap) }

  rows =
    entries.flat_map(entry => entry.gaps.map(gap => GapRow { title: entry.family.title(), gap }))
  rows.sorted_by(row => (Int(row.gap.outlook), row.gap.closing?.date.day_number() else 0))
}

// Open gaps come first, soonest first, then Check, May be covered and No route on record.
spec fn may_precede(gap: Gap, next: Gap) -> Bool {
  match (gap.outlook, next.outlook) {
    (:open, :open) => if gap.closing is some(first) and next.closing is some(second) {
      first.date.day_number() <= second.date.day_number()
    }
    (:open, _) | (_, :no_route) | (:check, :check) | (:check, :covered) | (:covered, :covered) =>
      true
    else => false
  }
}

fn is_for(entry: Entry, client: Str) -> Bool {
  claim result == is_meant_for(client, entry)

  entry.family.filings.any(filing => filing.client == client) and is_kept(entry, client)
}

fn is_held(entry: Entry, client: Str) -> Bool {
  claim result == must_hold(client, entry)

  not others_filings(entry.family, client).is_empty()
    and not entry.ticks.any(tick => tick.choice(client).includes(entry.family, client))
}

fn is_kept(entry: Entry, client: Str) -> Bool { entry.ticks.any(tick => tick.is_on(client)) }

// Whether the client has a filing in the family, and the clerk hasn't removed it from that sheet.
spec fn is_meant_for(client: Str, entry: Entry) -> Bool {
  (any filing in entry.family.filings { filing.client == client })
    and any tick in entry.ticks { tick.choice(client) != :removed }
}

// Whether the family has other clients' filings, and no inclusion on this sheet named them all.
spec fn must_hold(client: Str, entry: Entry) -> Bool {
  filings = entry.family.filings
  (any filing in filings { filing.client != client and filing.client != no_client })
    and not any tick in entry.ticks {
      tick.choice(client) is :inclusion(named) and every filing in filings {
        filing.client == client
          or filing.client == no_client
          or named.get(filing.number.id) == client_key(filing.client)
      }
    }
}
