// How the clerk changes the client list.
import ./clients { client_key, no_client }
import ./family { Family }
import ./picks { Choice, Pick, others_filings }
import ./search { Search }

// A new tick starts the family over, on every sheet.
pub fn tick(edit picks: List<Pick>, family: Family, search: Search) {
  // Ticking never includes a family on a sheet.
  claim every pick in picks { (old picks).has(pick) or pick.choices.is_empty() }

  own = picks.filter(pick => family.has(pick.filing))
  if own.any(pick => pick.is_for(family, search)) { return }

  if not own.is_empty() { picks.retain(pick => not family.has(pick.filing)) }
  for pick in own {
    if pick.lists(family) { picks.push(Pick { ..pick, choices: Map() }) }
  }

  picks.push(Pick(family, search))
}

pub fn untick(edit picks: List<Pick>, family: Family, search: Search) {
  picks.retain(pick => not pick.is_for(family, search))
}

// Lets a family on this client's sheet, though it has other clients' filings.
pub fn include(edit picks: List<Pick>, client: Str, family: Family) {
  // Nothing changes for another family, or on another client's sheet.
  claim picks.size == (old picks).size and every at in 0..picks.size {
    (family.has((old picks)[at].filing) or picks[at] == (old picks)[at]) and every other: Text {
      client_key(other) == client_key(client)
        or picks[at].choice(other) == (old picks)[at].choice(other)
    }
  }

  named = Map.of(others_filings(family, client), it => (it.number.id, client_key(it.client)))
  for edit pick in picks {
    if family.has(pick.filing) and pick.is_on(client) { pick.choose(client, :covering(copy named)) }
  }
}

// Returns the picks that were on this client's sheet, as `put_back` needs them.
pub fn remove(edit picks: List<Pick>, client: Str, families: [Family]) -> List<Pick> {
  var taken = List<Pick>()
  for family in families {
    for edit pick in picks {
      if not (family.has(pick.filing) and pick.is_on(client)) { continue }
      taken.push(only_on(pick, client, family))
      pick.choose(client, :removed)
    }

    // A pick that's on no sheet has to go, or it would turn up on that of the family's next client.
    picks.retain(pick => not family.has(pick.filing) or pick.lists(family))
  }

  taken
}

fn only_on(take pick: Pick, client: Str, family: Family) -> Pick {
  for other in family.clients() {
    if other != client { pick.choose(other, :removed) }
  }

  pick
}

// Undoes one removal, and leaves alone whatever has been done on other sheets since.
pub fn put_back(edit picks: List<Pick>, client: Str, taken: [Pick]) {
  for pick in taken {
    if picks.find_where(it => it.is_same_tick(pick)) is some(at) {
      if not picks[at].is_on(client) { picks[at].choose(client, pick.choice(client)) }
    } else {
      picks.push(pick)
    }
  }
}

// Forgets each inclusion whose family has a further filing of another client's, so that it can't
// come back later.
pub fn drop_lapsed(edit picks: List<Pick>, families: [Family]) {
  for edit pick in picks {
    if pick.choices.is_empty() { continue }
    family = families.first_where(it => it.has(pick.filing)) else continue
    pick.choices.retain((key, choice) => not has_lapsed(choice, key, family))
  }
}

fn has_lapsed(choice: Choice, sheet_key: Str, family: Family) -> Bool {
  if choice is :unmade | :removed { return false }
  client = family.clients().first_where(it => client_key(it) == sheet_key) else no_client
  not choice.includes(family, client)
}
