// How the client list follows its families from one docket to the next.
import ./clients { client_key, no_client }
import ./family { Family }
import ./homes { Homes }
import ./picks { Choice, Name, Pick, is_live_pick }

// Lapses inclusions, and gives each part of a family that has split a pick of its own.
pub fn follow(edit picks: List<Pick>, families: [Family]) {
  homes = Homes(families)
  drop_lapsed(edit picks, families, homes)

  var followed = List<Pick>(), by_home = Map<Int, List<Int>>()
  for pick in picks {
    // One that lists nothing waits for its family to come back.
    listed = pick.listed(families, homes)
    if listed.is_empty() { followed.push(pick) }

    // A filing that's out of the docket stays with every part, since it may come back to any.
    var away = copy pick.filings
    away.retain(id => not homes.has(id))
    for home in listed {
      here = families[home].filings.map(it => it.number.id).filter(id => pick.filings.has(id))
      part = Pick { ..pick, filings: Set.of(here).union(away), last_seen: Name(families[home]) }

      // Parts that have joined again are one pick again.
      edit beside = by_home.get_or_insert(home, [])
      if beside.first_where(at => is_other_part(followed[at], part)) is some(at) {
        followed[at].filings.add_all(part.filings)
      } else {
        beside.push(followed.size)
        followed.push(part)
      }
    }
  }

  picks = followed
}

fn is_other_part(pick: Pick, part: Pick) -> Bool {
  pick.is_same_tick(part) and pick.choices == part.choices
}

// An inclusion lapses in every part of its family, so that it can't come back when they join.
fn drop_lapsed(edit picks: List<Pick>, families: [Family], homes: Homes) {
  var lapsed = List<(Text, Choice)>()
  for pick in picks {
    for key, choice in pick.choices {
      if choice is :unmade | :removed { continue }
      if homes.holding(pick.filings).any(home => not covers(choice, key, families[home])) {
        lapsed.push((key, choice))
      }
    }
  }

  for edit pick in picks {
    pick.choices.retain((key, choice) => not lapsed.any(it => it.0 == key and it.1 == choice))
  }
}

fn covers(inclusion: Choice, sheet_key: Str, family: Family) -> Bool {
  client = family.clients().first_where(it => client_key(it) == sheet_key) else no_client
  inclusion.includes(family, client)
}

// A ticked family that has left the list, though the clerk didn't remove it. If any of it is still
// recorded, that's only for sheets that it was removed from.
pub data Lost { name: Name, is_recorded: Bool }

pub fn lost_for(picks: [Pick], families: [Family]) -> List<Lost> {
  // No tick vanishes without a word: it lists a family, or else a notice names it.
  claim every pick in picks {
    families.any(family => is_live_pick(pick, family)) or result.any(it => it.name == pick.name())
  }

  // Nor is there a notice for a tick that lists one.
  claim every lost in result {
    any pick in picks {
      pick.name() == lost.name and not families.any(family => is_live_pick(pick, family))
    }
  }

  homes = Homes(families)
  var lost = Map<Name, Lost>()
  for at, pick in picks {
    invariant every done in picks[..at] {
      families.any(family => is_live_pick(done, family)) or lost.has(done.name())
    }

    invariant every name, it in lost {
      it.name == name and any other in picks {
        other.name() == name and not families.any(family => is_live_pick(other, family))
      }
    }

    if not is_lost(pick, families, homes) { continue }
    is_recorded = pick.filings.any(id => homes.has(id))
    lost[pick.name()] = Lost { name: pick.name(), is_recorded }
  }

  lost.values()
}

// Forgets the ticks that a notice is about.
pub fn dismiss(edit picks: List<Pick>, name: Name, families: [Family]) {
  // No family leaves the list, and no other notice goes.
  claim identical(
    picks,
    (old picks).filter(
      pick => pick.name() != name or families.any(family => is_live_pick(pick, family))
    ),
  )

  homes = Homes(families)
  picks.retain(pick => pick.name() != name or not is_lost(pick, families, homes))
}

fn is_lost(pick: Pick, families: [Family], homes: Homes) -> Bool {
  proved require homes.is_of(families)
  claim result == not families.any(family => is_live_pick(pick, family))

  pick.listed(families, homes).is_empty()
}
