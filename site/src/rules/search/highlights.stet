// Finds the filings by which a family meets a search.
part of search

pub fn Search.highlighted_ids(self, family: Family, today: Date) -> List<Text> {
  claim result
    == family.filings.filter(it => satisfies(self, it, family, today)).map(it => it.number.id)

  // A match is never left unexplained: each Some or All lights a filing that fits it.
  claim if @matches(family, today) {
    every condition in @conditions {
      if not condition.is_blank() and condition.quantifier != :none_of {
        any filing in family.filings { fits(filing, condition) and result.has(filing.number.id) }
      }
    }
  }

  // So does a deadline filter.
  claim if @matches(family, today) and @timing != :whenever {
    any filing in family.filings {
      @timing.is_met_by(filing, today) and result.has(filing.number.id)
    }
  }

  @highlighted_among(family.filings, family, today)
}

// The ids of those of `filings` by which their family meets some part of the search.
pub fn Search.highlighted_among(
  self,
  filings: [Filing],
  family: Family,
  today: Date,
) -> List<Text> {
  claim if filings.all(it => family.filings.has(it)) {
    result == filings.filter(it => satisfies(self, it, family, today)).map(it => it.number.id)
  }

  (counted, chosen) = (@counted(family), @chosen_countries(family, today))
  var ids = List<Text>()
  for filing in filings {
    if @highlights(filing, family, counted, chosen, today) { ids.push(filing.number.id) }
  }

  ids
}

// `counted` and `chosen` are passed in, since finding them for each filing would make a large
// family slow.
fn Search.highlights(
  self,
  filing: Filing,
  family: Family,
  counted: [Filing],
  chosen: [Country],
  today: Date,
) -> Bool {
  proved require counted == @counted(family)
  proved require every country: Country {
    chosen.has(country) == is_chosen_gap(self, family, country, today)
  }

  claim if family.filings.has(filing) { result == satisfies(self, filing, family, today) }

  @timing.is_met_by(filing, today)
    or (@conditions.any(it => it.is_met_by(filing, counted))
      and (not @ignores_spent or counted.has(filing)))
    or chosen.any(country => may_fill(filing, country, today))
}

// Whether the filing meets the deadline filter, may fill a gap that meets the Gaps choice, or isn't
// ignored and fits a Some or an All that its family meets.
pub spec fn satisfies(search: Search, filing: Filing, family: Family, today: Date) -> Bool {
  search.timing.is_met_by(filing, today)
    or (any country: Country {
      is_chosen_gap(search, family, country, today) and may_fill(filing, country, today)
    })
    or any condition in search.conditions {
      not condition.is_blank()
        and condition.quantifier != :none_of
        and condition.is_met(search.counted(family))
        and not ignores(search, filing, family)
        and fits(filing, condition)
    }
}

spec fn fits(filing: Filing, condition: Condition) -> Bool {
  (condition.countries.size == 0 or condition.countries.has(filing.number.country))
    and (condition.statuses.size == 0 or condition.statuses.has(filing.status))
}
