// Gathers a docket's rows into families.
import ./chains { Link, are_joined }
import ./filing { Filing }
import ./kinship { Kinship }
import ./merging { merge_rows }
import ./numbers { Number }

// The filings are in the order in which they were filed.
pub data Family { filings: List<Filing> } where filings.size > 0

pub fn families_of(rows: [Filing]) -> List<Family> {
  // Two filings are in one family exactly when a chain of links joins them.
  claim every i in 0..result.size {
    every j in 0..result.size {
      every a in result[i].filings {
        every b in result[j].filings {
          (i == j) == are_joined(recorded_links(rows), a.id(), b.id())
        }
      }
    }
  }

  claim is_permutation(all_filings(result), merge_rows(rows).values())

  // No filing is left out or counted twice, however many rows it has.
  claim every row in rows {
    all_filings(result).count(filing => filing.id() == row.id()) == 1
  }

  filings = merge_rows(rows).values().sorted_by(filing => filing.filed)
  gather(filings, Kinship(links_of(rows)))
}

pub fn all_filings(families: [Family]) -> List<Filing> {
  families.flat_map(family => family.filings)
}

// The claim about families is stated with this, so that it assumes nothing of `links_of`.
spec fn recorded_links(rows: [Filing]) -> [Link] {
  rows.flat_map(row => row.earlier.map(it => Link { later: row.number.id, earlier: it.id }))
}

fn links_of(rows: [Filing]) -> List<Link> {
  claim result == recorded_links(rows)

  var links = List<Link>()
  for row in rows {
    for number in row.earlier { links.push(Link { later: row.id(), earlier: number.id }) }
  }

  links
}

fn gather(filings: [Filing], kinship: Kinship) -> List<Family> {
  claim is_permutation(all_filings(result), filings)
  claim every i in 0..result.size {
    every j in 0..result.size {
      every a in result[i].filings {
        every b in result[j].filings { (i == j) == (kinship.head(a.id()) == kinship.head(b.id())) }
      }
    }
  }

  var families = Map<Text, Family>()
  for at, filing in filings {
    invariant every one: Filing {
      families.values().sum(it => it.filings.count_of(one)) == filings[..at].count_of(one)
    }

    invariant every head, family in families {
      family.filings.all(it => kinship.head(it.id()) == head)
    }

    head = kinship.head(filing.id())
    if edit families.get(head) is some(family) {
      family.filings.push(filing)
    } else {
      families[head] = Family { filings: [filing] }
    }
  }

  proof counts_add_up(families.values())
  families.values()
}

proof fn counts_add_up(families: [Family]) {
  claim every one: Filing {
    families.flat_map(it => it.filings).count_of(one)
      == families.sum(it => it.filings.count_of(one))
  }

  if families.size > 0 { counts_add_up(families[..families.size - 1]) }
}

// A family is known by its earliest filing.
pub fn Family.first(self) -> read Filing { @filings[0] }

pub fn Family.id(self) -> Str { @first().id() }

pub fn Family.title(self) -> Str { @first().title }

pub fn Family.has(self, id: Str) -> Bool { @filings.any(filing => filing.id() == id) }

// The applications that the family links to, and that have no row of their own.
pub fn Family.unrecorded(self) -> List<Number> {
  claim every number in result {
    not @has(number.id) and @filings.any(it => it.earlier.has(number))
  }

  claim every filing in @filings {
    every number in filing.earlier { @has(number.id) or result.any(it => it.id == number.id) }
  }

  ids = Set.of(@filings.map(filing => filing.number.id))
  linked = @filings.flat_map(filing => filing.earlier).filter(number => not ids.has(number.id))
  Map.of(linked, number => (number.id, number)).values()
}

// A jointly owned invention has more than one client.
pub fn Family.clients(self) -> List<Text> { clients_of(@filings) }

pub fn clients_of(filings: [Filing]) -> List<Text> {
  claim every client: Text { result.has(client) == filings.any(it => it.client == client) }

  var clients = List<Text>()
  for filing in filings {
    if not clients.has(filing.client) { clients.push(filing.client) }
  }

  clients.sorted()
}
