// How the client list follows its families from one docket to the next.
import ./clients { client_key, no_client }
import ./family { Family }
import ./homes { Homes }
import ./picks { Choice, Name, Pick, is_live_pick }

// Lapses inclusions, and gives each part of a family that has split a pick of its own.
pub fn follow(edit picks: List<Pick>, families: [Family]) {
  // No tick is lost on the way, from any sheet.
  claim every pick in old picks { is_carried(pick, picks, families) }

  homes = Homes(families)
  drop_lapsed(edit picks, families, homes)
  picks = divided(picks, families, homes)
}

fn divided(picks: [Pick], families: [Family], homes: Homes) -> List<Pick> {
  proved require homes.is_of(families)
  claim every pick in picks { is_carried(pick, result, families) }

  var parts = List<Pick>(), by_home = Map<Int, List<Int>>()
  for at, pick in picks {
    invariant every done in picks[..at] { is_carried(done, parts, families) }

    // One that lists nothing waits for its family to come back.
    listed = pick.listed(families, homes)
    if listed.is_empty() { parts.push(pick) }

    // A filing that's out of the docket stays with every part, since it may come back to any.
    var away = copy pick.filings
    away.retain(id => not homes.has(id))
    for home in listed {
      invariant every done in picks[..at] { is_carried(done, parts, families) }
      invariant if listed.is_empty() { is_carried(pick, parts, families) }
      invariant every done in listed {
        _rest.has(done) or is_carried_in(families[done], pick, parts)
      }

      add_part(
        edit parts,
        edit by_home.get_or_insert(home, []),
        part_of(pick, families[home], away),
      )
    }
  }

  parts
}

fn part_of(pick: Pick, family: Family, away: Set<Text>) -> Pick {
  claim stands_for(result, pick, family)

  here = family.filings.map(it => it.number.id).filter(id => pick.filings.has(id))
  Pick { ..pick, filings: Set.of(here).union(away), last_seen: Name(family) }
}

// Parts that have joined again are one pick again. `beside` has the positions of the family's
// others.
fn add_part(edit parts: List<Pick>, edit beside: List<Int>, part: Pick) {
  claim every before in old parts {
    any after in parts { extends(after, before) }
  }

  claim any after in parts { extends(after, part) }

  if beside.first_where(at => is_other_part(parts[at], part)) is some(at) {
    parts[at].filings.add_all(part.filings)
  } else {
    beside.push(parts.size)
    parts.push(part)
  }
}

fn is_other_part(pick: Pick, part: Pick) -> Bool {
  pick.is_same_tick(part) and pick.choices == part.choices
}

// An inclusion lapses in every part of its family, so that it can't come back when they join.
fn drop_lapsed(edit picks: List<Pick>, families: [Family], homes: Homes) {
  claim picks.size == (old picks).size and every at in 0..picks.size {
    identical(picks[at].filings, (old picks)[at].filings)
      and has_same_sheets(picks[at], (old picks)[at])
  }

  var lapsed = List<(Text, Choice)>()
  for pick in picks {
    for key, choice in pick.choices {
      if choice is :unmade | :removed { continue }
      if homes.holding(pick.filings).any(home => not covers(choice, key, families[home])) {
        lapsed.push((key, choice))
      }
    }
  }

  for edit pick in picks {
    pick.choices.retain(
      (key, choice) => choice is :removed or not lapsed.any(it => it.0 == key and it.1 == choice)
    )
  }
}

fn covers(inclusion: Choice, sheet_key: Str, family: Family) -> Bool {
  client = family.clients().first_where(it => client_key(it) == sheet_key) else no_client
  inclusion.includes(family, client)
}

// A ticked family that has left the list, though the clerk didn't remove it. If any of it is still
// recorded, that's only for sheets that it was removed from.
pub data Lost { name: Name, is_recorded: Bool }

pub fn lost_for(picks: [Pick], families: [Family]) -> List<Lost> {
  // No tick vanishes without a word: it lists a family, or else a notice names it.
  claim every pick in picks {
    families.any(family => is_live_pick(pick, family)) or result.any(it => it.name == pick.name())
  }

  // Nor is there a notice for a tick that lists one.
  claim every lost in result {
    any pick in picks {
      pick.name() == lost.name and not families.any(family => is_live_pick(pick, family))
    }
  }

  homes = Homes(families)
  var lost = Map<Name, Lost>()
  for at, pick in picks {
    invariant every done in picks[..at] {
      families.any(family => is_live_pick(done, family)) or lost.has(done.name())
    }

    invariant every name, it in lost {
      it.name == name and any other in picks {
        other.name() == name and not families.any(family => is_live_pick(other, family))
      }
    }

    if not is_lost(pick, families, homes) { continue }
    is_recorded = pick.filings.any(id => homes.has(id))
    lost[pick.name()] = Lost { name: pick.name(), is_recorded }
  }

  lost.values()
}

// Forgets the ticks that a notice is about.
pub fn dismiss(edit picks: List<Pick>, name: Name, families: [Family]) {
  // No family leaves the list, and no other notice goes.
  claim identical(
    picks,
    (old picks).filter(
      pick => pick.name() != name or families.any(family => is_live_pick(pick, family))
    ),
  )

  homes = Homes(families)
  picks.retain(pick => pick.name() != name or not is_lost(pick, families, homes))
}

fn is_lost(pick: Pick, families: [Family], homes: Homes) -> Bool {
  proved require homes.is_of(families)
  claim result == not families.any(family => is_live_pick(pick, family))

  pick.listed(families, homes).is_empty()
}

// Whether each family that the pick lists still has its ticked filings, for the same sheets. If it
// lists none, it has to keep them all.
spec fn is_carried(pick: Pick, picks: [Pick], families: [Family]) -> Bool {
  (every family in families {
    not is_live_pick(pick, family) or is_carried_in(family, pick, picks)
  })
    and (families.any(family => is_live_pick(pick, family))
      or any kept in picks { extends(kept, pick) })
}

spec fn is_carried_in(family: Family, pick: Pick, picks: [Pick]) -> Bool {
  any part in picks { stands_for(part, pick, family) }
}

spec fn stands_for(part: Pick, pick: Pick, family: Family) -> Bool {
  has_same_sheets(part, pick) and every filing in family.filings {
    not pick.filings.has(filing.number.id) or part.filings.has(filing.number.id)
  }
}

spec fn has_same_sheets(one: Pick, other: Pick) -> Bool {
  every key: Text {
    (one.choices.get(key) is some(:removed)) == (other.choices.get(key) is some(:removed))
  }
}

spec fn extends(after: Pick, before: Pick) -> Bool {
  has_same_sheets(after, before) and every id in before.filings { after.filings.has(id) }
}
