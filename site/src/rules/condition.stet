// A condition on what some, all or none of a family's filings have done.
import ./countries { in_order }
import ./filing { Country, Filing, Status }

// `some` and `none` are reserved words, so the cases have longer names.
pub table Quantifier | label: Str {
  some_of            | "Some"
  all_of             | "All"
  none_of            | "None"
}

// No countries stands for any country, and no statuses for any status.
pub data Condition {
  quantifier: Quantifier = :some_of,
  countries: List<Country> = [],
  statuses: List<Status> = [],
}

// A condition with nothing ticked is still being written, so it rules nothing out.
pub fn Condition.is_blank(self) -> Bool {
  claim result == (@countries.size + @statuses.size == 0)

  @countries.is_empty() and @statuses.is_empty()
}

pub fn Condition.with_country(take self, country: Str, is_ticked: Bool) -> Condition {
  var ticked = @countries.filter(other => other != country)
  if is_ticked { ticked.push(country) }
  Condition { ..self, countries: in_order(ticked) }
}

pub fn Condition.with_status(take self, status: Status, is_ticked: Bool) -> Condition {
  statuses =
    Status.all.filter(other => if other == status { is_ticked } else { @statuses.has(other) })
  Condition { ..self, statuses }
}

pub fn Condition.covers(self, filing: Filing) -> Bool {
  claim result
    == (@countries.size == 0 or any country in @countries { country == filing.number.country })

  @countries.is_empty() or @countries.has(filing.country())
}

fn Condition.accepts(self, filing: Filing) -> Bool {
  claim result == (@statuses.size == 0 or any status in @statuses { status == filing.status })

  @statuses.is_empty() or @statuses.has(filing.status)
}

// The filings that have both a ticked country and a ticked status.
pub fn Condition.fitting(self, filings: [Filing]) -> List<Filing> {
  filings.filter(filing => @covers(filing) and @accepts(filing))
}

// The filings that are in a ticked country, but have some other status.
pub fn Condition.exceptions(self, filings: [Filing]) -> List<Filing> {
  filings.filter(filing => @covers(filing) and not @accepts(filing))
}

// The ticked countries in which nothing has been filed.
pub fn Condition.unfiled(self, filings: [Filing]) -> List<Country> {
  @countries.filter(country => not filings.any(filing => filing.country() == country))
}

pub fn Condition.is_met(self, filings: [Filing]) -> Bool {
  // The country and the status are always those of one and the same filing.
  claim result
    == (@is_blank() or match @quantifier {
      :some_of => any filing in filings { @covers(filing) and @accepts(filing) }
      :none_of => every filing in filings { not (@covers(filing) and @accepts(filing)) }
      :all_of => filings.size > 0
        and (every filing in filings {
          if @covers(filing) { @accepts(filing) }
        })
        and (every country in @countries {
          any filing in filings { filing.country() == country }
        })
    })

  // A client is never told "all granted in Japan" of a family that has no grant there.
  claim if result and @quantifier == :all_of {
    every country in @countries {
      any filing in filings { filing.country() == country and @accepts(filing) }
    }
  }

  // Nor "all granted" of one that has no grant anywhere, as when its filings are all left out.
  claim if result and @quantifier == :all_of and not @is_blank() {
    any filing in filings { @covers(filing) and @accepts(filing) }
  }

  if @is_blank() { return true }
  match @quantifier {
    :some_of => not @fitting(filings).is_empty()
    :none_of => @fitting(filings).is_empty()
    :all_of =>
      not filings.is_empty() and @exceptions(filings).is_empty() and @unfiled(filings).is_empty()
  }
}

// Whether `filing` is one of those by which its family meets the condition.
pub fn Condition.is_met_by(self, filing: Filing, family: [Filing]) -> Bool {
  claim if family.has(filing) {
    result
      == (not @is_blank()
        and @quantifier != :none_of
        and @is_met(family)
        and @covers(filing)
        and @accepts(filing))
  }

  not @is_blank() and @covers(filing) and @accepts(filing) and @is_met(family)
}
