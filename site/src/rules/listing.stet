// How the clerk changes the client list. These expect ticks that have followed the open docket, so
// that none is for two families.
import ./clients { client_key }
import ./family { Family }
import ./homes { Homes }
import ./question { Question }
import ./ticks { Tick, others_filings }

// A new tick starts the family over, on every sheet.
pub fn tick_family(edit ticks: List<Tick>, family: Family, question: Question) {
  // Ticking never includes a family on a sheet.
  claim every tick in ticks { (old ticks).has(tick) or tick.choices.is_empty() }

  // A new tick keeps every filing of its family, so that it can outlast any of them.
  claim (old ticks).any(tick => tick.is_for(family, question)) or any tick in ticks {
    tick.choices.is_empty() and family.filings.all(it => tick.filings.has(it.number.id))
  }

  own = ticks.filter(tick => tick.reaches(family))
  if own.any(tick => tick.is_for(family, question)) { return }

  if not own.is_empty() { ticks.retain(tick => not tick.reaches(family)) }
  for tick in own {
    if tick.lists(family) {
      ticks.push(Tick { ..tick, choices: Map() })
    } else if tick.filings.any(id => not family.has(id)) {
      // This one was removed from all the family's sheets, but it also has filings that are
      // elsewhere. It's kept as it is, with its notice, since it lists those if they come back.
      ticks.push(tick)
    }
  }

  ticks.push(Tick(family, question))
}

// Each family is ticked among its own ticks, since there may be thousands of each.
pub fn tick_all(edit ticks: List<Tick>, families: [Family], question: Question) {
  homes = Homes(families)
  var own = List.filled(families.size, List<Tick>()), rest = List<Tick>()
  for tick in ticks {
    reached = homes.holding(tick.filings)
    if reached.is_empty() { rest.push(tick) } else { own[reached.key_at(0)].push(tick) }
  }

  for home, family in families {
    tick_family(edit own[home], family, question)
    rest.extend(own[home])
  }

  ticks = rest
}

pub fn untick_family(edit ticks: List<Tick>, family: Family, question: Question) {
  ticks.retain(tick => not tick.is_for(family, question))
}

// Lets a family on this client's sheet, though it has other clients' filings.
pub fn include(edit ticks: List<Tick>, client: Str, family: Family) {
  // Nothing changes for another family, or on another client's sheet.
  claim ticks.size == (old ticks).size and every at in 0..ticks.size {
    ((old ticks)[at].reaches(family) or ticks[at] == (old ticks)[at]) and every other: Text {
      client_key(other) == client_key(client)
        or ticks[at].choice(other) == (old ticks)[at].choice(other)
    }
  }

  named = Map.of(others_filings(family, client), it => (it.number.id, client_key(it.client)))
  for edit tick in ticks {
    if tick.reaches(family) and tick.is_on(client) { tick.choose(client, :inclusion(copy named)) }
  }
}

// Returns the ticks that were on this client's sheet, as `put_back` needs them.
pub fn remove(edit ticks: List<Tick>, client: Str, families: [Family]) -> List<Tick> {
  var taken = List<Tick>(), on_no_sheet = Set<Int>()
  for family in families {
    for at, edit tick in ticks {
      if not (tick.reaches(family) and tick.is_on(client)) { continue }
      taken.push(only_on(tick, client, family))
      tick.choose(client, :removed)
      if not tick.lists(family) { on_no_sheet.add(at) }
    }
  }

  // Those have to go, or they would turn up on the sheet of their family's next client.
  for at, tick in take replace(edit ticks, []) {
    if not on_no_sheet.has(at) { ticks.push(tick) }
  }

  taken
}

fn only_on(take tick: Tick, client: Str, family: Family) -> Tick {
  for other in family.clients() {
    if other != client { tick.choose(other, :removed) }
  }

  tick
}

// Undoes one removal, and leaves alone whatever has been done on other sheets since.
pub fn put_back(edit ticks: List<Tick>, client: Str, taken: [Tick]) {
  for tick in taken {
    if ticks.find_where(it => it.is_same_tick(tick) and it.filings == tick.filings) is some(at) {
      if not ticks[at].is_on(client) { ticks[at].choose(client, tick.choice(client)) }
    } else {
      ticks.push(tick)
    }
  }
}
