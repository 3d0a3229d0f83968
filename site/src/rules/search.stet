// A whole search, and the families that answer it.
import time { Date }
import ./condition { Condition }
import ./countries
import ./deadlines { Timing, lacks_deadline }
import ./family { Family }
import ./filing { Country, Filing }
import ./gaps { Gap, GapChoice, gap_in, gaps_in, may_fill }
import ./spent { is_spent, spent_in, unspent_in }

// An empty `client` stands for every client.
pub data Search {
  conditions: List<Condition> = [],
  timing: Timing = :whenever,
  gaps: GapChoice = :whichever,
  client: Text = "",
  ignores_spent: Bool = false,
}

// How a family stands with the deadline filter, or with the Gaps choice.
pub type Verdict = met | in_doubt | unmet

pub data Answer {
  matches: List<Family>,
  // Only doubt about their gaps or their deadlines leaves these out.
  unsure: List<Family>,
  // These fail just one of several conditions.
  near_misses: List<Family>,
}

pub fn Search.answer(self, families: [Family], today: Date) -> Answer {
  claim result.matches == families.filter(family => is_match(self, family, today))
  claim result.unsure == families.filter(family => cannot_be_ruled_out(self, family, today))
  claim result.near_misses == families.filter(family => is_one_condition_away(self, family, today))

  // A client's search shows no family that's only another's, under any heading.
  claim every family in result.matches + result.unsure + result.near_misses {
    is_within_client(self, family)
  }

  // A missing deadline never makes a family vanish from a search by deadline.
  claim every family in families {
    if is_wanted(self, family)
        and family.filings.any(lacks_deadline)
        and (meets_gaps(self, family, today) or doubts_gaps(self, family, today)) {
      result.matches.has(family) or result.unsure.has(family)
    }
  }

  // Under Any, a search finds what it did before there were outlooks.
  claim if @gaps == :whichever {
    every family in families {
      is_timely = @timing.is_met(family.filings, today)
      result.matches.has(family) == (is_wanted(self, family) and is_timely)
        and result.unsure.has(family)
          == (is_wanted(self, family) and not is_timely and family.filings.any(lacks_deadline))
        and result.near_misses.has(family) == (is_timely and fails_just_one(self, family))
    }
  }

  claim every family in result.matches {
    not result.unsure.has(family) and not result.near_misses.has(family)
  }

  Answer {
    matches: families.filter(family => @matches(family, today)),
    unsure: families.filter(family => @is_unsure_of(family, today)),
    near_misses: families.filter(family => @nearly_matches(family, today)),
  }
}

// The three headings are opaque, since the proof of `answer` gets lost in their details.
spec fn is_match(search: Search, family: Family, today: Date) -> Bool {
  opaque
  is_wanted(search, family)
    and search.timing.is_met(family.filings, today)
    and meets_gaps(search, family, today)
}

// Whether a family meets the client and the conditions.
spec fn is_wanted(search: Search, family: Family) -> Bool {
  is_within_client(search, family)
    and every condition in search.conditions { condition.is_met(search.counted(family)) }
}

spec fn is_within_client(search: Search, family: Family) -> Bool {
  search.client == "" or any filing in family.filings { filing.client == search.client }
}

spec fn cannot_be_ruled_out(search: Search, family: Family, today: Date) -> Bool {
  opaque
  is_wanted(search, family)
    and not is_match(search, family, today)
    and (search.timing.is_met(family.filings, today) or family.filings.any(lacks_deadline))
    and (meets_gaps(search, family, today) or doubts_gaps(search, family, today))
}

spec fn meets_gaps(search: Search, family: Family, today: Date) -> Bool {
  search.gaps == :whichever
    or (every condition in search.conditions {
      condition.quantifier != :none_of or condition.countries.size == 0
    })
    or any country: Country { is_chosen_gap(search, family, country, today) }
}

spec fn is_chosen_gap(search: Search, family: Family, country: Str, today: Date) -> Bool {
  search.finds_gap(family, country) and search.gaps.is_met_by(gap_in(family, country, today), today)
}

spec fn doubts_gaps(search: Search, family: Family, today: Date) -> Bool {
  search.gaps is :open | :closing_30 | :closing_60 | :closing_90 | :closing_180
    and not meets_gaps(search, family, today)
    and any country: Country {
      search.finds_gap(family, country) and gap_in(family, country, today).outlook == :check
    }
}

spec fn is_one_condition_away(search: Search, family: Family, today: Date) -> Bool {
  opaque
  fails_just_one(search, family)
    and search.timing.is_met(family.filings, today)
    and meets_gaps(search, family, today)
}

spec fn fails_just_one(search: Search, family: Family) -> Bool {
  is_within_client(search, family)
    and search.conditions.count(it => not it.is_blank()) >= 2
    and search.conditions.count(it => not it.is_met(search.counted(family))) == 1
}

pub fn Search.matches(self, family: Family, today: Date) -> Bool {
  claim result == is_match(self, family, today)

  @is_for_client(family) and @unmet(family).is_empty() and @meets_filters(family, today)
}

fn Search.is_unsure_of(self, family: Family, today: Date) -> Bool {
  claim result == cannot_be_ruled_out(self, family, today)

  (timing, gaps) = (@timing_verdict(family, today), @gaps_verdict(family, today))
  if timing == :unmet or gaps == :unmet or (timing == :met and gaps == :met) { return false }
  @is_for_client(family) and @unmet(family).is_empty()
}

fn Search.nearly_matches(self, family: Family, today: Date) -> Bool {
  claim result == is_one_condition_away(self, family, today)

  if @asked().size < 2 { return false }
  @is_for_client(family) and @unmet(family).size == 1 and @meets_filters(family, today)
}

fn Search.meets_filters(self, family: Family, today: Date) -> Bool {
  @timing.is_met(family.filings, today) and @gaps_verdict(family, today) == :met
}

pub fn Search.timing_verdict(self, family: Family, today: Date) -> Verdict {
  if @timing.is_met(family.filings, today) { return :met }
  if family.filings.any(lacks_deadline) { :in_doubt } else { :unmet }
}

pub fn Search.gaps_verdict(self, family: Family, today: Date) -> Verdict {
  claim (result == :met) == meets_gaps(self, family, today)
  claim (result == :in_doubt) == doubts_gaps(self, family, today)

  if @asked_gaps() == :whichever { return :met }
  found = @gaps_of(family, today)
  if found.any(gap => @gaps.is_met_by(gap, today)) { return :met }
  may_be_open = @gaps.outlook == :open and found.any(gap => gap.outlook == :check)
  if may_be_open { :in_doubt } else { :unmet }
}

// The Gaps choice is ignored until this is true.
pub fn Search.can_find_gaps(self) -> Bool {
  @conditions.any(it => it.quantifier == :none_of and not it.countries.is_empty())
}

pub fn Search.asked_gaps(self) -> GapChoice {
  if @can_find_gaps() { @gaps } else { :whichever }
}

pub fn Search.is_for_client(self, family: Family) -> Bool {
  @client.is_empty() or family.filings.any(filing => filing.client == @client)
}

// The conditions that have something ticked.
pub fn Search.asked(self) -> List<Condition> {
  @conditions.filter(condition => not condition.is_blank())
}

// The filings that conditions go by. Deadlines, clients and outlooks go by the whole family.
pub fn Search.counted(self, family: Family) -> List<Filing> {
  claim result == family.filings.filter(filing => not ignores(self, filing, family))

  // With the switch off, nothing is left out.
  claim if not @ignores_spent { result == family.filings }

  if @ignores_spent { unspent_in(family) } else { family.filings }
}

pub fn Search.ignored(self, family: Family) -> List<Filing> {
  claim result == family.filings.filter(filing => ignores(self, filing, family))

  if @ignores_spent { spent_in(family) } else { [] }
}

pub spec fn ignores(search: Search, filing: Filing, family: Family) -> Bool {
  search.ignores_spent and is_spent(filing, family)
}

pub fn Search.unmet(self, family: Family) -> List<Condition> {
  claim result.size == @conditions.count(it => not it.is_met(@counted(family)))

  counted = @counted(family)
  @conditions.filter(condition => not condition.is_met(counted))
}

// The ids of those of `filings` by which their family meets some part of the search.
pub fn Search.highlighted_among(
  self,
  filings: [Filing],
  family: Family,
  today: Date,
) -> List<Text> {
  claim if filings.all(it => family.filings.has(it)) {
    result == filings.filter(it => satisfies(self, it, family, today)).map(it => it.number.id)
  }

  (counted, chosen) = (@counted(family), @chosen_countries(family, today))
  var ids = List<Text>()
  for filing in filings {
    if @highlights(filing, family, counted, chosen, today) { ids.push(filing.number.id) }
  }

  ids
}

// `counted` and `chosen` are passed in, since finding them for each filing would make a large
// family slow.
fn Search.highlights(
  self,
  filing: Filing,
  family: Family,
  counted: [Filing],
  chosen: [Country],
  today: Date,
) -> Bool {
  proved require counted == @counted(family)
  proved require every country: Country {
    chosen.has(country) == is_chosen_gap(self, family, country, today)
  }

  claim if family.filings.has(filing) { result == satisfies(self, filing, family, today) }

  @timing.is_met_by(filing, today)
    or (@conditions.any(it => it.is_met_by(filing, counted))
      and (not @ignores_spent or counted.has(filing)))
    or chosen.any(country => may_fill(filing, country, today))
}

// Where the family has a gap that meets the Gaps choice.
pub fn Search.chosen_countries(self, family: Family, today: Date) -> List<Country> {
  claim every country: Country {
    result.has(country) == is_chosen_gap(self, family, country, today)
  }

  if @gaps == :whichever { return [] }
  @gaps_of(family, today).filter(gap => @gaps.is_met_by(gap, today)).map(gap => gap.country)
}

pub fn Search.highlighted_ids(self, family: Family, today: Date) -> List<Text> {
  claim result
    == family.filings.filter(it => satisfies(self, it, family, today)).map(it => it.number.id)

  // A match is never left unexplained: each Some or All lights a filing that fits it.
  claim if @matches(family, today) {
    every condition in @conditions {
      if not condition.is_blank() and condition.quantifier != :none_of {
        any filing in family.filings { fits(filing, condition) and result.has(filing.number.id) }
      }
    }
  }

  // So does a deadline filter.
  claim if @matches(family, today) and @timing != :whenever {
    any filing in family.filings {
      @timing.is_met_by(filing, today) and result.has(filing.number.id)
    }
  }

  @highlighted_among(family.filings, family, today)
}

// Whether the filing meets the deadline filter, may fill a gap that meets the Gaps choice, or isn't
// ignored and fits a Some or an All that its family meets.
pub spec fn satisfies(search: Search, filing: Filing, family: Family, today: Date) -> Bool {
  search.timing.is_met_by(filing, today)
    or (any country: Country {
      is_chosen_gap(search, family, country, today) and may_fill(filing, country, today)
    })
    or any condition in search.conditions {
      not condition.is_blank()
        and condition.quantifier != :none_of
        and condition.is_met(search.counted(family))
        and not ignores(search, filing, family)
        and fits(filing, condition)
    }
}

spec fn fits(filing: Filing, condition: Condition) -> Bool {
  (condition.countries.size == 0 or condition.countries.has(filing.number.country))
    and (condition.statuses.size == 0 or condition.statuses.has(filing.status))
}

// Whether the search asks for none of something in a country where the family has nothing that
// counts.
pub fn Search.finds_gap(self, family: Family, country: Str) -> Bool {
  claim result
    == (@conditions.any(it => it.quantifier == :none_of and it.countries.has(country))
      and family.filings.all(
        filing => filing.number.country != country or ignores(self, filing, family)
      ))

  // A gap is never shown where the family has a filing, unless that's spent and the switch is on.
  claim if result {
    every filing in family.filings {
      filing.number.country != country
        or (@ignores_spent and filing.status == :expired and is_spent(filing, family))
    }
  }

  if not @conditions.any(it => it.quantifier == :none_of and it.countries.has(country)) {
    return false
  }

  // Sorting out the spent ones for every empty country would make a long None slow.
  if not family.filings.any(filing => filing.country() == country) { return true }
  @ignores_spent and not @counted(family).any(filing => filing.country() == country)
}

// The countries that a None names, each once, in the finder's order.
pub fn Search.none_countries(self) -> List<Country> {
  claim every country: Country {
    result.count_of(country)
      == Int(@conditions.any(it => it.quantifier == :none_of and it.countries.has(country)))
  }

  countries.in_order(
    @conditions.filter(it => it.quantifier == :none_of).flat_map(it => it.countries)
  )
}

// Those of them in which the family has a gap.
pub fn Search.gap_countries(self, family: Family) -> List<Country> {
  claim every country: Country { result.count_of(country) == Int(@finds_gap(family, country)) }

  @none_countries().filter(country => @finds_gap(family, country))
}

pub fn Search.gaps_of(self, family: Family, today: Date) -> List<Gap> {
  // Each gap is there once, however many conditions name its country.
  claim every country: Country {
    result.count(gap => gap.country == country) == Int(@finds_gap(family, country))
  }

  claim every gap in result { gap == gap_in(family, gap.country, today) }

  // A gap names each filing in its country as spent, and each of those is.
  claim every gap in result {
    every filing in family.filings {
      if filing.number.country == gap.country {
        gap.spent.has(filing.number) and ignores(self, filing, family)
      }
    }
  }

  gaps_in(family, @gap_countries(family), today)
}

// The given countries and those that the search names, which a link may have brought.
pub fn Search.countries_with(self, others: [Country]) -> List<Country> {
  countries.in_order(@conditions.flat_map(condition => condition.countries) + others)
}
