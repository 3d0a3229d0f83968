// Finds families by their filings, since trying every pick on every family takes seconds.
import ./family { Family }

// A filing's home is its family's position among those that this was made from.
pub type Homes { by_id: Map<Text, List<Int>> }

pub fn Homes.new(families: [Family]) -> Homes {
  var by_id = Map<Text, List<Int>>()
  for home, family in families {
    for filing in family.filings { by_id.get_or_insert(filing.id(), []).push(home) }
  }

  Homes { by_id }
}

pub fn Homes.has(self, id: Str) -> Bool { @by_id.has(id) }

// The homes of the filings that have these ids.
pub fn Homes.holding(self, ids: Set<Text>) -> Set<Int> {
  var found = Set<Int>()
  for id in ids {
    if @by_id.get(id) is some(homes) { found.extend(homes) }
  }

  found
}
