// Sorts families under the finder's headings: matches, those in doubt, and near misses.
part of search

// How a family stands with the deadline filter, or with the Gaps choice.
pub type Verdict = met | in_doubt | unmet

pub data Answer {
  matches: List<Family>,
  // Only doubt about their gaps or their deadlines leaves these out.
  unsure: List<Family>,
  // These fail just one of several conditions.
  near_misses: List<Family>,
}

pub fn Search.answer(self, families: [Family], today: Date) -> Answer {
  claim result.matches == families.filter(family => is_match(self, family, today))
  claim result.unsure == families.filter(family => cannot_be_ruled_out(self, family, today))
  claim result.near_misses == families.filter(family => is_one_condition_away(self, family, today))

  // A client's search shows no family that's only another's, under any heading.
  claim every family in result.matches + result.unsure + result.near_misses {
    is_within_client(self, family)
  }

  // A missing deadline never makes a family vanish from a search by deadline.
  claim every family in families {
    if is_wanted(self, family)
        and family.filings.any(lacks_deadline)
        and (meets_gaps(self, family, today) or doubts_gaps(self, family, today)) {
      result.matches.has(family) or result.unsure.has(family)
    }
  }

  // Under Any, outlooks have no say in which families are found.
  claim if @gaps == :whichever {
    every family in families {
      is_timely = @timing.is_met(family.filings, today)
      result.matches.has(family) == (is_wanted(self, family) and is_timely)
        and result.unsure.has(family)
          == (is_wanted(self, family) and not is_timely and family.filings.any(lacks_deadline))
        and result.near_misses.has(family) == (is_timely and fails_just_one(self, family))
    }
  }

  claim every family in result.matches {
    not result.unsure.has(family) and not result.near_misses.has(family)
  }

  Answer {
    matches: families.filter(family => @matches(family, today)),
    unsure: families.filter(family => @is_unsure_of(family, today)),
    near_misses: families.filter(family => @nearly_matches(family, today)),
  }
}

pub fn Search.matches(self, family: Family, today: Date) -> Bool {
  claim result == is_match(self, family, today)

  @is_for_client(family) and @unmet(family).is_empty() and @meets_filters(family, today)
}

fn Search.is_unsure_of(self, family: Family, today: Date) -> Bool {
  claim result == cannot_be_ruled_out(self, family, today)

  (timing, gaps) = (@timing_verdict(family, today), @gaps_verdict(family, today))
  if timing == :unmet or gaps == :unmet or (timing == :met and gaps == :met) { return false }
  @is_for_client(family) and @unmet(family).is_empty()
}

fn Search.nearly_matches(self, family: Family, today: Date) -> Bool {
  claim result == is_one_condition_away(self, family, today)

  if @asked().size < 2 { return false }
  @is_for_client(family) and @unmet(family).size == 1 and @meets_filters(family, today)
}

fn Search.meets_filters(self, family: Family, today: Date) -> Bool {
  @timing.is_met(family.filings, today) and @gaps_verdict(family, today) == :met
}

pub fn Search.timing_verdict(self, family: Family, today: Date) -> Verdict {
  if @timing.is_met(family.filings, today) { return :met }
  if family.filings.any(lacks_deadline) { :in_doubt } else { :unmet }
}

pub fn Search.gaps_verdict(self, family: Family, today: Date) -> Verdict {
  claim (result == :met) == meets_gaps(self, family, today)
  claim (result == :in_doubt) == doubts_gaps(self, family, today)

  if @asked_gaps() == :whichever { return :met }
  found = @gaps_of(family, today)
  if found.any(gap => @gaps.is_met_by(gap, today)) { return :met }
  may_be_open = @gaps.outlook == :open and found.any(gap => gap.outlook == :check)
  if may_be_open { :in_doubt } else { :unmet }
}

// The rest says what the claims mean. The three headings are opaque, since the proof of
// `answer` gets lost in their details.
spec fn is_match(search: Search, family: Family, today: Date) -> Bool {
  opaque
  is_wanted(search, family)
    and search.timing.is_met(family.filings, today)
    and meets_gaps(search, family, today)
}

spec fn cannot_be_ruled_out(search: Search, family: Family, today: Date) -> Bool {
  opaque
  is_wanted(search, family)
    and not is_match(search, family, today)
    and (search.timing.is_met(family.filings, today) or family.filings.any(lacks_deadline))
    and (meets_gaps(search, family, today) or doubts_gaps(search, family, today))
}

spec fn is_one_condition_away(search: Search, family: Family, today: Date) -> Bool {
  opaque
  fails_just_one(search, family)
    and search.timing.is_met(family.filings, today)
    and meets_gaps(search, family, today)
}

// Whether a family meets the client and the conditions.
spec fn is_wanted(search: Search, family: Family) -> Bool {
  is_within_client(search, family)
    and every condition in search.conditions { condition.is_met(search.counted(family)) }
}

spec fn is_within_client(search: Search, family: Family) -> Bool {
  search.client == "" or any filing in family.filings { filing.client == search.client }
}

spec fn fails_just_one(search: Search, family: Family) -> Bool {
  is_within_client(search, family)
    and search.conditions.count(it => not it.is_blank()) >= 2
    and search.conditions.count(it => not it.is_met(search.counted(family))) == 1
}

spec fn meets_gaps(search: Search, family: Family, today: Date) -> Bool {
  search.gaps == :whichever
    or (every condition in search.conditions {
      condition.quantifier != :none_of or condition.countries.size == 0
    })
    or any country: Country { is_chosen_gap(search, family, country, today) }
}

spec fn doubts_gaps(search: Search, family: Family, today: Date) -> Bool {
  search.gaps is :open | :closing_30 | :closing_60 | :closing_90 | :closing_180
    and not meets_gaps(search, family, today)
    and any country: Country {
      search.finds_gap(family, country) and gap_in(family, country, today).outlook == :check
    }
}
