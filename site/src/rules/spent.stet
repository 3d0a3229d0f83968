// Provisionals and PCT applications that ran their course, and so aren't lost rights.
import ./family { Family }
import ./filing { Filing }

pub fn spent_in(family: Family) -> List<Filing> {
  claim result == family.filings.filter(filing => is_spent(filing, family))

  linked = linked_ids(family)
  family.filings.filter(filing => has_run_its_course(filing, linked))
}

pub fn unspent_in(family: Family) -> List<Filing> {
  claim result == family.filings.filter(filing => not is_spent(filing, family))

  // A right that's alive, or that was abandoned or refused, is never left out.
  claim every filing in family.filings { filing.status == :expired or result.has(filing) }

  linked = linked_ids(family)
  family.filings.filter(filing => not has_run_its_course(filing, linked))
}

fn has_run_its_course(filing: Filing, linked: Set<Text>) -> Bool {
  filing.status == :expired
    and linked.has(filing.id())
    and (filing.country() == "WO" or filing.kind.lower_ascii().starts_with("provisional"))
}

// Some dockets give a first filing's own number as its link, and that doesn't count.
fn linked_ids(family: Family) -> Set<Text> {
  claim every id: Text { result.has(id) == is_linked_to(id, family) }

  var ids = Set<Text>()
  for filing in family.filings {
    for number in filing.earlier {
      if number.id != filing.id() { ids.add(number.id) }
    }
  }

  ids
}

// The rest says what the claims mean, in the words of README.md.
pub spec fn is_spent(filing: Filing, family: Family) -> Bool {
  filing.status == :expired
    and is_linked_to(filing.number.id, family)
    and (filing.number.country == "WO" or filing.kind.lower_ascii().starts_with("provisional"))
}

spec fn is_linked_to(id: Str, family: Family) -> Bool {
  any other in family.filings {
    other.number.id != id and any number in other.earlier { number.id == id }
  }
}
