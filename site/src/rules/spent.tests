import ./family { families_of }
import ./filing { Status }
import ./helpers { provisional, row }

// The spent filings of the rows' one family, and then its others.
fn parted(rows: [Filing]) -> Text {
  family = families_of(rows)[0]
  [spent_in(family), unspent_in(family)].map(it => it.map(one => one.number.id).join(" ")).join("|")
}

test "only a Kind that begins with “provisional” is understood, in capitals or not" {
  (kind, said) = each(
    ("Provisional", "US1|US2"),
    ("PROVISIONAL application", "US1|US2"),
    ("provisional", "US1|US2"),
    ("Non-provisional", "|US1 US2"),
    ("US provisional", "|US1 US2"),
    ("Prov.", "|US1 US2"),
    ("International", "|US1 US2"),
    ("", "|US1 US2"),
  )
  expect parted([row("US 1", status: :expired, kind: kind), row("US 2", earlier: ["US 1"])]) == said
}

test "a provisional or a PCT application is spent only once it's expired" {
  status = each(Status.granted, Status.pending, Status.expired, Status.abandoned, Status.refused)
  rows = [
    row("US 1", status: status, kind: "Provisional"),
    row("PCT 1", status: status, earlier: ["US 1"]),
    row("JP 1", status: :abandoned, earlier: ["PCT 1"]),
  ]
  expect parted(rows) == if status == :expired { "US1 PCT1|JP1" } else { "|US1 PCT1 JP1" }
}

test "another filing has to link to it, and its own links don't count" {
  expect parted([provisional("US 1")]) == "|US1"
  expect parted([provisional("US 1", earlier: ["US 1"])]) == "|US1"
  expect parted([provisional("US 1"), row("PCT 1", status: :expired, earlier: ["us-1"])])
    == "US1|PCT1"
}

test "links in a circle can leave a family with only spent applications" {
  expect parted([provisional("US 1", earlier: ["US 2"]), provisional("US 2", earlier: ["US 1"])])
    == "US1 US2|"
}
