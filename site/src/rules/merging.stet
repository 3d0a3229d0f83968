// A docket may list a filing more than once. Here its rows become one filing.
import ./clients { no_client }
import ./filing { Filing }

// The cells that a row may leave blank.
spec type Detail = title | client | kind

// Returns the filings by their ids. The last row for a filing gives its status and other details,
// but a blank cell erases nothing. The links and deadlines of all its rows are kept.
pub fn merge_rows(rows: [Filing]) -> Map<Text, Filing> {
  claim every id, filing in result { filing.id() == id }
  claim every row in rows {
    result.values().count(filing => filing.id() == row.id()) == 1
  }

  // Nothing that was recorded is lost.
  claim every row in rows {
    result.get(row.id()) is some(filing) and includes(filing, row)
  }

  // Nothing is made up.
  claim every _, filing in result { is_recorded(filing, rows) }

  // A filing's number, status and date are those of its last row.
  claim every at in 0..rows.size {
    if is_last_row(rows, at) {
      result.get(rows[at].id()) is some(filing) and has_standing_of(filing, rows[at])
    }
  }

  // Its title, client and kind each come from the last row that has one.
  claim every which: Detail {
    every at in 0..rows.size {
      if is_last_to_give(rows, at, which) {
        result.get(rows[at].id()) is some(filing)
          and detail(filing, which) == detail(rows[at], which)
      }
    }
  }

  // No client is given a filing whose rows don't name it.
  claim every id, filing in result {
    filing.client == no_client or rows.any(it => it.id() == id and it.client == filing.client)
  }

  // A filing is never taken from a client unless one of its rows names another.
  claim every row in rows {
    if row.client != "" {
      result.get(row.id()) is some(filing)
        and filing.client != ""
        and rows.any(it => it.id() == row.id() and it.client == filing.client)
    }
  }

  var filings = Map<Text, Filing>()
  for at, row in rows {
    invariant every done in rows[..at] {
      filings.get(done.id()) is some(filing) and includes(filing, done)
    }

    invariant every id, filing in filings { filing.id() == id and is_recorded(filing, rows) }

    filings[row.id()] = updated(filings.get(row.id()) else bare(row), row)
  }

  filings
}

pub spec fn includes(filing: Filing, row: Filing) -> Bool {
  row.deadlines.all(deadline => filing.deadlines.has(deadline))
    and row.earlier.all(number => filing.earlier.any(kept => kept.id == number.id))
}

// Whether a filing's status, deadlines and links are each in one of its own rows.
pub spec fn is_recorded(filing: Filing, rows: [Filing]) -> Bool {
  rows.any(row => row.number == filing.number and row.status == filing.status)
    and filing.deadlines.all(
      it => rows.any(row => row.id() == filing.id() and row.deadlines.has(it))
    )
    and filing.earlier.all(it => rows.any(row => row.id() == filing.id() and row.earlier.has(it)))
}

spec fn is_last_row(rows: [Filing], at: Int) -> Bool {
  0 <= at < rows.size and every later in at + 1..rows.size { rows[later].id() != rows[at].id() }
}

spec fn has_standing_of(filing: Filing, row: Filing) -> Bool {
  filing.number == row.number and filing.status == row.status and filing.filed == row.filed
}

spec fn detail(filing: Filing, which: Detail) -> Text {
  match which {
    :title => filing.title
    :client => filing.client
    :kind => filing.kind
  }
}

spec fn is_last_to_give(rows: [Filing], at: Int, which: Detail) -> Bool {
  0 <= at < rows.size and detail(rows[at], which) != "" and every later in at + 1..rows.size {
    rows[later].id() != rows[at].id() or detail(rows[later], which) == ""
  }
}

// What a filing starts from, and keeps wherever all its rows are blank.
fn bare(row: Filing) -> Filing {
  Filing { ..row, title: row.number.written, client: no_client, earlier: [], deadlines: [] }
}

fn updated(known: Filing, row: Filing) -> Filing {
  claim includes(result, known) and includes(result, row)
  claim every it in result.deadlines { known.deadlines.has(it) or row.deadlines.has(it) }
  claim every it in result.earlier { known.earlier.has(it) or row.earlier.has(it) }

  var earlier = known.earlier, deadlines = known.deadlines
  for number in row.earlier {
    if not earlier.any(kept => kept.id == number.id) { earlier.push(number) }
  }

  for deadline in row.deadlines {
    if not deadlines.has(deadline) { deadlines.push(deadline) }
  }

  Filing {
    ..row,
    title: latest(known.title, row.title),
    client: latest(known.client, row.client),
    kind: latest(known.kind, row.kind),
    earlier,
    deadlines,
  }
}

fn latest(known: Text, cell: Text) -> Text {
  if cell == "" { known } else { cell }
}
