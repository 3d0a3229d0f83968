// Finds families by their filings, since trying every tick on every family takes seconds.
import ./family { Family }

// A filing's home is its family's position among those that this was made from.
pub type Homes { by_id: Map<Text, List<Int>> }

pub fn Homes.new(families: [Family]) -> Homes {
  claim result.is_of(families)

  var homes = Homes { by_id: Map() }
  for home, family in families { homes.add(family, home) }

  homes
}

fn Homes.add(edit self, family: Family, home: Int) {
  claim every id: Text {
    every at: Int {
      @houses(id, at) == ((old self).houses(id, at) or (at == home and family.has(id)))
    }
  }

  for done, filing in family.filings {
    invariant every id: Text {
      every at: Int {
        @houses(id, at)
          == ((old self).houses(id, at)
            or (at == home and family.filings[..done].any(it => it.id() == id)))
      }
    }

    @by_id.get_or_insert(filing.id(), []).push(home)
  }
}

pub fn Homes.has(self, id: Str) -> Bool { @by_id.has(id) }

// The homes of the filings that have these ids.
pub fn Homes.holding(self, ids: Set<Text>) -> Set<Int> {
  claim every home: Int {
    result.has(home) == any id in ids { @houses(id, home) }
  }

  var found = Set<Int>()
  for id in ids {
    invariant every home: Int {
      found.has(home) == any done in ids { not _rest.has(done) and @houses(done, home) }
    }

    if @by_id.get(id) is some(homes) { found.extend(homes) }
  }

  found
}

pub spec fn Homes.houses(self, id: Str, home: Int) -> Bool {
  @by_id.get(id) is some(homes) and homes.has(home)
}

pub spec fn Homes.is_of(self, families: [Family]) -> Bool {
  every id: Text {
    every home: Int {
      @houses(id, home) == (0 <= home < families.size and families[home].has(id))
    }
  }
}
