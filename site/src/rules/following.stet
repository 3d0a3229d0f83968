// How the client list follows its families from one docket to the next.
import ./clients { client_key, no_client }
import ./family { Family }
import ./homes { Homes }
import ./ticks { Choice, FamilyName, Tick, is_live_tick }

// Lapses inclusions, and gives each part of a family that has split a tick of its own.
pub fn follow(edit ticks: List<Tick>, families: [Family]) {
  // No tick is lost on the way, from any sheet.
  claim every tick in old ticks { is_carried(tick, ticks, families) }

  homes = Homes(families)
  drop_lapsed(edit ticks, families, homes)
  ticks = divided(ticks, families, homes)
}

fn divided(ticks: [Tick], families: [Family], homes: Homes) -> List<Tick> {
  proved require homes.is_of(families)
  claim every tick in ticks { is_carried(tick, result, families) }

  var parts = List<Tick>(), by_home = Map<Int, List<Int>>()
  for at, tick in ticks {
    invariant every done in ticks[..at] { is_carried(done, parts, families) }

    // One that lists nothing waits for its family to come back.
    listed = tick.listed(families, homes)
    if listed.is_empty() { parts.push(tick) }

    // A filing that's out of the docket stays with every part, since it may come back to any.
    var away = copy tick.filings
    away.retain(id => not homes.has(id))
    for home in listed {
      invariant every done in ticks[..at] { is_carried(done, parts, families) }
      invariant if listed.is_empty() { is_carried(tick, parts, families) }
      invariant every done in listed {
        _rest.has(done) or is_carried_in(families[done], tick, parts)
      }

      spec before = parts
      part = part_of(tick, families[home], away)
      add_part(edit parts, edit by_home.get_or_insert(home, []), part)
      prove every done in ticks[..at] { is_carried(done, parts, families) } by {
        stays_carried(done, before, parts, families)
      }

      prove every done in listed {
        if is_carried_in(families[done], tick, before) {
          is_carried_in(families[done], tick, parts)
        }
      } by {
        stays_carried_in(families[done], tick, before, parts)
      }

      prove is_carried_in(families[home], tick, parts)
    }
  }

  parts
}

fn part_of(tick: Tick, family: Family, away: Set<Text>) -> Tick {
  claim stands_for(result, tick, family)

  here = family.filings.map(it => it.number.id).filter(id => tick.filings.has(id))
  Tick { ..tick, filings: Set.of(here).union(away), last_seen: FamilyName(family) }
}

// Parts that have joined again are one tick again. `beside` has the positions of the family's
// others.
fn add_part(edit parts: List<Tick>, edit beside: List<Int>, part: Tick) {
  claim every before in old parts {
    any after in parts { extends(after, before) }
  }

  claim any after in parts { extends(after, part) }

  if beside.first_where(at => is_other_part(parts[at], part)) is some(at) {
    parts[at].filings.add_all(part.filings)
  } else {
    beside.push(parts.size)
    parts.push(part)
  }
}

fn is_other_part(tick: Tick, part: Tick) -> Bool {
  tick.is_same_tick(part) and tick.choices == part.choices
}

// An inclusion lapses in every part of its family, so that it can't come back when they join.
fn drop_lapsed(edit ticks: List<Tick>, families: [Family], homes: Homes) {
  claim ticks.size == (old ticks).size and every at in 0..ticks.size {
    identical(ticks[at].filings, (old ticks)[at].filings)
      and has_same_sheets(ticks[at], (old ticks)[at])
  }

  var lapsed = List<(Text, Choice)>()
  for tick in ticks {
    for key, choice in tick.choices {
      if choice is :unmade | :removed { continue }
      if homes.holding(tick.filings).any(home => not covers(choice, key, families[home])) {
        lapsed.push((key, choice))
      }
    }
  }

  for edit tick in ticks {
    tick.choices.retain(
      (key, choice) => choice is :removed or not lapsed.any(it => it.0 == key and it.1 == choice)
    )
  }
}

fn covers(inclusion: Choice, sheet_key: Str, family: Family) -> Bool {
  client = family.clients().first_where(it => client_key(it) == sheet_key) else no_client
  inclusion.includes(family, client)
}

// A ticked family that has left the list, though the clerk didn't remove it. If any of it is still
// recorded, that's only for sheets that it was removed from.
pub data LostFamily { name: FamilyName, is_recorded: Bool }

pub fn lost_for(ticks: [Tick], families: [Family]) -> List<LostFamily> {
  // No tick vanishes without a word: it lists a family, or else a notice names it.
  claim every tick in ticks {
    families.any(family => is_live_tick(tick, family)) or result.any(it => it.name == tick.name())
  }

  // Nor is there a notice for a tick that lists one.
  claim every lost in result {
    any tick in ticks {
      tick.name() == lost.name and not families.any(family => is_live_tick(tick, family))
    }
  }

  homes = Homes(families)
  var lost = Map<FamilyName, LostFamily>()
  for at, tick in ticks {
    invariant every done in ticks[..at] {
      families.any(family => is_live_tick(done, family)) or lost.has(done.name())
    }

    invariant every name, it in lost {
      it.name == name and any other in ticks {
        other.name() == name and not families.any(family => is_live_tick(other, family))
      }
    }

    if not is_lost(tick, families, homes) { continue }
    is_recorded = tick.filings.any(id => homes.has(id))
    lost[tick.name()] = LostFamily { name: tick.name(), is_recorded }
  }

  lost.values()
}

// Forgets the ticks that a notice is about.
pub fn dismiss(edit ticks: List<Tick>, name: FamilyName, families: [Family]) {
  // No family leaves the list, and no other notice goes.
  claim identical(
    ticks,
    (old ticks).filter(
      tick => tick.name() != name or families.any(family => is_live_tick(tick, family))
    ),
  )

  homes = Homes(families)
  ticks.retain(tick => tick.name() != name or not is_lost(tick, families, homes))
}

fn is_lost(tick: Tick, families: [Family], homes: Homes) -> Bool {
  proved require homes.is_of(families)
  claim result == not families.any(family => is_live_tick(tick, family))

  tick.listed(families, homes).is_empty()
}

// Whether each family that the tick lists still has its ticked filings, for the same sheets. If it
// lists none, it has to keep them all.
spec fn is_carried(tick: Tick, ticks: [Tick], families: [Family]) -> Bool {
  (every family in families {
    not is_live_tick(tick, family) or is_carried_in(family, tick, ticks)
  })
    and (families.any(family => is_live_tick(tick, family))
      or any kept in ticks { extends(kept, tick) })
}

spec fn is_carried_in(family: Family, tick: Tick, ticks: [Tick]) -> Bool {
  any part in ticks { stands_for(part, tick, family) }
}

spec fn stands_for(part: Tick, tick: Tick, family: Family) -> Bool {
  has_same_sheets(part, tick) and every filing in family.filings {
    not tick.filings.has(filing.number.id) or part.filings.has(filing.number.id)
  }
}

spec fn has_same_sheets(one: Tick, other: Tick) -> Bool {
  every key: Text {
    (one.choices.get(key) is some(:removed)) == (other.choices.get(key) is some(:removed))
  }
}

spec fn extends(after: Tick, before: Tick) -> Bool {
  has_same_sheets(after, before) and every id in before.filings { after.filings.has(id) }
}

// Ticks that only grow still carry whatever they carried.
proof fn stays_carried(tick: Tick, before: [Tick], after: [Tick], families: [Family]) {
  require every one in before {
    any grown in after { extends(grown, one) }
  }

  claim if is_carried(tick, before, families) { is_carried(tick, after, families) }

  prove every family in families {
    if is_carried_in(family, tick, before) { is_carried_in(family, tick, after) }
  }
}

proof fn stays_carried_in(family: Family, tick: Tick, before: [Tick], after: [Tick]) {
  require every one in before {
    any grown in after { extends(grown, one) }
  }

  claim if is_carried_in(family, tick, before) { is_carried_in(family, tick, after) }
}
