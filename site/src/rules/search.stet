// A whole search: what it asks, and which filings it goes by. Its parts have its three jobs.
import time { Date }
import ./condition { Condition }
import ./countries
import ./deadlines { Timing, lacks_deadline }
import ./family { Family }
import ./filing { Country, Filing }
import ./gaps { Gap, GapChoice, gap_in, gaps_in, may_fill }
import ./spent { is_spent, spent_in, unspent_in }

part search/headings, search/highlights, search/finding_gaps

// An empty `client` stands for every client.
pub data Search {
  conditions: List<Condition> = [],
  timing: Timing = :whenever,
  gaps: GapChoice = :whichever,
  client: Text = "",
  ignores_spent: Bool = false,
}

// The Gaps choice is ignored until this is true.
pub fn Search.can_find_gaps(self) -> Bool {
  @conditions.any(it => it.quantifier == :none_of and not it.countries.is_empty())
}

pub fn Search.asked_gaps(self) -> GapChoice {
  if @can_find_gaps() { @gaps } else { :whichever }
}

pub fn Search.is_for_client(self, family: Family) -> Bool {
  @client.is_empty() or family.filings.any(filing => filing.client == @client)
}

// The conditions that have something ticked.
pub fn Search.asked(self) -> List<Condition> {
  @conditions.filter(condition => not condition.is_blank())
}

// The filings that conditions go by. Deadlines, clients and outlooks go by the whole family.
pub fn Search.counted(self, family: Family) -> List<Filing> {
  claim result == family.filings.filter(filing => not ignores(self, filing, family))

  // With the switch off, nothing is left out.
  claim if not @ignores_spent { result == family.filings }

  if @ignores_spent { unspent_in(family) } else { family.filings }
}

pub fn Search.ignored(self, family: Family) -> List<Filing> {
  claim result == family.filings.filter(filing => ignores(self, filing, family))

  if @ignores_spent { spent_in(family) } else { [] }
}

pub spec fn ignores(search: Search, filing: Filing, family: Family) -> Bool {
  search.ignores_spent and is_spent(filing, family)
}

pub fn Search.unmet(self, family: Family) -> List<Condition> {
  claim result.size == @conditions.count(it => not it.is_met(@counted(family)))

  counted = @counted(family)
  @conditions.filter(condition => not condition.is_met(counted))
}

// The given countries and those that the search names, which a link may have brought.
pub fn Search.countries_with(self, others: [Country]) -> List<Country> {
  countries.in_order(@conditions.flat_map(condition => condition.countries) + others)
}
