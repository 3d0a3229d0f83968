// How the clerk changes the client list. These expect picks that have followed the open docket, so
// that none is for two families.
import ./clients { client_key }
import ./family { Family }
import ./homes { Homes }
import ./picks { Pick, others_filings }
import ./question { Question }

// A new tick starts the family over, on every sheet.
pub fn tick(edit picks: List<Pick>, family: Family, question: Question) {
  // Ticking never includes a family on a sheet.
  claim every pick in picks { (old picks).has(pick) or pick.choices.is_empty() }

  // A new tick keeps every filing of its family, so that it can outlast any of them.
  claim (old picks).any(pick => pick.is_for(family, question)) or any pick in picks {
    pick.choices.is_empty() and family.filings.all(it => pick.filings.has(it.number.id))
  }

  own = picks.filter(pick => pick.reaches(family))
  if own.any(pick => pick.is_for(family, question)) { return }

  if not own.is_empty() { picks.retain(pick => not pick.reaches(family)) }
  for pick in own {
    if pick.lists(family) {
      picks.push(Pick { ..pick, choices: Map() })
    } else if pick.filings.any(id => not family.has(id)) {
      picks.push(pick)
    }
  }

  picks.push(Pick(family, question))
}

// Each family is ticked among its own picks, since there may be thousands of each.
pub fn tick_all(edit picks: List<Pick>, families: [Family], question: Question) {
  homes = Homes(families)
  var own = List.filled(families.size, List<Pick>()), rest = List<Pick>()
  for pick in picks {
    reached = homes.holding(pick.filings)
    if reached.is_empty() { rest.push(pick) } else { own[reached.key_at(0)].push(pick) }
  }

  for home, family in families {
    tick(edit own[home], family, question)
    rest.extend(own[home])
  }

  picks = rest
}

pub fn untick(edit picks: List<Pick>, family: Family, question: Question) {
  picks.retain(pick => not pick.is_for(family, question))
}

// Lets a family on this client's sheet, though it has other clients' filings.
pub fn include(edit picks: List<Pick>, client: Str, family: Family) {
  // Nothing changes for another family, or on another client's sheet.
  claim picks.size == (old picks).size and every at in 0..picks.size {
    ((old picks)[at].reaches(family) or picks[at] == (old picks)[at]) and every other: Text {
      client_key(other) == client_key(client)
        or picks[at].choice(other) == (old picks)[at].choice(other)
    }
  }

  named = Map.of(others_filings(family, client), it => (it.number.id, client_key(it.client)))
  for edit pick in picks {
    if pick.reaches(family) and pick.is_on(client) { pick.choose(client, :covering(copy named)) }
  }
}

// Returns the picks that were on this client's sheet, as `put_back` needs them.
pub fn remove(edit picks: List<Pick>, client: Str, families: [Family]) -> List<Pick> {
  var taken = List<Pick>()
  for family in families {
    for edit pick in picks {
      if not (pick.reaches(family) and pick.is_on(client)) { continue }
      taken.push(only_on(pick, client, family))
      pick.choose(client, :removed)

      // One that's on no sheet has to go, or it would turn up on that of the family's next client.
      if not pick.lists(family) { pick.filings.clear() }
    }
  }

  picks.retain(pick => not pick.filings.is_empty())
  taken
}

fn only_on(take pick: Pick, client: Str, family: Family) -> Pick {
  for other in family.clients() {
    if other != client { pick.choose(other, :removed) }
  }

  pick
}

// Undoes one removal, and leaves alone whatever has been done on other sheets since.
pub fn put_back(edit picks: List<Pick>, client: Str, taken: [Pick]) {
  for pick in taken {
    if picks.find_where(it => it.is_same_tick(pick) and it.filings == pick.filings) is some(at) {
      if not picks[at].is_on(client) { picks[at].choose(client, pick.choice(client)) }
    } else {
      picks.push(pick)
    }
  }
}
