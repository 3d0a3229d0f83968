// Finds the countries in which a search has gaps. ../gaps.stet says what can be done about each.
part of search

// Whether the search asks for none of something in a country where the family has nothing that
// counts.
pub fn Search.finds_gap(self, family: Family, country: Str) -> Bool {
  claim result
    == (@conditions.any(it => it.quantifier == :none_of and it.countries.has(country))
      and family.filings.all(
        filing => filing.number.country != country or ignores(self, filing, family)
      ))

  // A gap is never shown where the family has a filing, unless that's spent and the switch is on.
  claim if result {
    every filing in family.filings {
      filing.number.country != country
        or (@ignores_spent and filing.status == :expired and is_spent(filing, family))
    }
  }

  if not @conditions.any(it => it.quantifier == :none_of and it.countries.has(country)) {
    return false
  }

  // Sorting out the spent ones for every empty country would make a long None slow.
  if not family.filings.any(filing => filing.country() == country) { return true }
  @ignores_spent and not @counted(family).any(filing => filing.country() == country)
}

// The countries that a None names, each once, in the finder's order.
pub fn Search.none_countries(self) -> List<Country> {
  claim every country: Country {
    result.count_of(country)
      == Int(@conditions.any(it => it.quantifier == :none_of and it.countries.has(country)))
  }

  countries.in_order(
    @conditions.filter(it => it.quantifier == :none_of).flat_map(it => it.countries)
  )
}

// Those of them in which the family has a gap.
pub fn Search.gap_countries(self, family: Family) -> List<Country> {
  claim every country: Country { result.count_of(country) == Int(@finds_gap(family, country)) }

  @none_countries().filter(country => @finds_gap(family, country))
}

pub fn Search.gaps_of(self, family: Family, today: Date) -> List<Gap> {
  // Each gap is there once, however many conditions name its country.
  claim every country: Country {
    result.count(gap => gap.country == country) == Int(@finds_gap(family, country))
  }

  claim every gap in result { gap == gap_in(family, gap.country, today) }

  // A gap names each filing in its country as spent, and each of those is.
  claim every gap in result {
    every filing in family.filings {
      if filing.number.country == gap.country {
        gap.spent.has(filing.number) and ignores(self, filing, family)
      }
    }
  }

  found = gaps_in(family, @gap_countries(family), today)
  prove every gap in found { @finds_gap(family, gap.country) }
  prove every gap in found {
    gap.spent == family.filings.filter(it => it.number.country == gap.country).map(it => it.number)
  }

  found
}

// Where the family has a gap that meets the Gaps choice.
pub fn Search.chosen_countries(self, family: Family, today: Date) -> List<Country> {
  claim every country: Country {
    result.has(country) == is_chosen_gap(self, family, country, today)
  }

  if @gaps == :whichever { return [] }
  @gaps_of(family, today).filter(gap => @gaps.is_met_by(gap, today)).map(gap => gap.country)
}

spec fn is_chosen_gap(search: Search, family: Family, country: Str, today: Date) -> Bool {
  search.finds_gap(family, country) and search.gaps.is_met_by(gap_in(family, country, today), today)
}
