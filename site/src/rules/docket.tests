import ./family { all_filings, families_of }
import ./filing { Deadline, Status }
import ./helpers { day, due, header, refusal, undated }
import ./numbers { Number }

test "a row has lists of links and deadlines" {
  rows = read_docket(
    header
      + `jp 5,Sail,Acme,Divisional, Granted ,2020-02-03,"US 1,2; IN 1234/DEL/2015;",Fee @ 2027-03-01; Reply; 2028-01-01`
      + "\n,,,,,,,\n"
  )
  expect rows.size == 1
  expect rows[0].country() == "JP"
    and rows[0].status == :granted
    and rows[0].filed == day("2020-02-03")
  expect rows[0].earlier.map(number => number.id) == ["US12", "IN1234DEL2015"]
  expect rows[0].deadlines
    == [due("2027-03-01"), undated, Deadline { action: "Deadline", due: day("2028-01-01") }]
}

test "a spreadsheet's semicolons and byte-order mark are read" {
  rows = read_docket("\u{feff}{header.replace(",", ";")}US 1;;;;pending;2020-01-01;;\r\n")
  expect all_filings(families_of(rows)).map(it => "{it.title}, {it.client}") == ["US 1, No client"]
}

test "a mistake is refused, with its row" {
  (line, why) = each(
    (
      "17/204,,,,pending,2020-01-01,,",
      "“17/204” isn't a number that begins with its country, as US 17/204,118 does.",
    ),
    (
      "US 2,,,,allowed,2020-01-01,,",
      "“allowed” isn't granted, pending, expired, abandoned or refused.",
    ),
    ("US 2,,,,pending,1/2/20,,", "“1/2/20” isn't a date such as 2027-03-01."),
    (
      "US 2,,,,pending,2020-01-01,,Fee @ 2027-02-30",
      "“2027-02-30” isn't a date such as 2027-03-01.",
    ),
    (
      `US 2,,,,pending,2020-01-01,"GB 12345, JP 67890",`,
      "“GB 12345, JP 67890” looks like two numbers. Put a semicolon between them.",
    ),
  )
  expect refusal("{header}US 1,,,,pending,2020-01-01,,\n{line}") == "Row 3: {why}"
}

test "a file that isn't a docket is refused" {
  expect refusal(header) == "It has no filings."
  expect refusal("Number,Title\nUS 1,Sail") == "It has no “client” column."
  expect refusal(header + `"US 1`).starts_with("That isn't valid CSV")
  expect refusal("") != "accepted"
}

test "the sample has 32 inventions, and repeats three of its rows" {
  rows = read_docket(sample)
  families = families_of(rows)
  expect families.size == 32 and all_filings(families).size == rows.size - 3
  expect families.all(family => family.filings.all(filing => filing.title == family.title()))
}

expect all_filings(families_of(read_docket(sample))).size == 168

// There are few numbers, so that rows often repeat one.
type Serial = Int where 0 <= it < 6
data Written { serial: Serial, status: Status, earlier: List<Serial>, dues: List<u16?> }

fn date_after(days: u16) -> Date {
  day("1990-01-01").plus_days(days) else panic("that's a date")
}

fn number_of(serial: Serial) -> Number {
  Number { id: "US17{serial}", written: "US 17,{serial}", country: "US" }
}

test "every row reads back as it was written, in order, with no deadline added or lost" (
  first: Written,
  others: List<Written>,
  filed: [u16; 6],
) {
  var text: Text = header, expected = List<Filing>()
  for at, it in [first] + others {
    filing = Filing {
      number: number_of(it.serial),
      title: "Sail {at}",
      client: "Müller, Kiln & {at}",
      kind: "Kind {at}",
      status: it.status,
      filed: date_after(filed[it.serial]),
      earlier: it.earlier.map(number_of),
      deadlines: it.dues.map(days => Deadline { action: "Fee, late", due: days.map(date_after) }),
    }

    cells: List<Text> = [
      filing.number.written,
      filing.title,
      filing.client,
      filing.kind,
      it.status.label,
      "{filing.filed}",
      filing.earlier.map(number => number.written).join("; "),
      it.dues.map(days => days.map(n => "Fee, late @ {date_after(n)}") else "Fee, late").join("\n"),
    ]
    text.add("{cells.map(value => "\"{value}\"").join(",")}\r\n")
    expected.push(filing)
  }

  expect read_docket(text) == expected
}

// These differ by a letter, an accent or a space, so they may well be different clients.
table Firm | name: Str {
  muller   | "Müller Kiln"
  plain    | "Muller Kiln"
  kilns    | "Müller Kilns"
  joined   | "MüllerKiln"
}

table Mark   | text: Str {
  full_stop  | "."
  comma      | ","
  wide_stop  | "．"
  wide_comma | "，"
}

table Space | text: Str {
  single    | " "
  doubled   | "  "
  no_break  | "\u{a0}"
  new_line  | "\n"
}

data Typed {
  firm: Firm,
  is_capitals: Bool,
  is_decomposed: Bool,
  space: Space,
  marks: List<(Mark, u8)>,
}

fn Typed.text(self) -> Text {
  spaced = @firm.name.replace(" ", @space.text)
  var marked = ""
  for at, letter in "{spaced} ".chars.list() {
    for (mark, place) in @marks {
      if place % 16 == at { marked.add(mark.text) }
    }

    marked.push_char(letter)
  }

  cased = if @is_capitals { unicode.upper(marked) } else { marked }
  if @is_decomposed { unicode.nfd(cased) } else { cased }
}

test "two rows have one client exactly when they name one firm, however it's typed" (
  a: Typed,
  b: Typed,
) {
  rows = read_docket(
    "{header}US 1,,\"{a.text()}\",,pending,2020-01-01,,\nUS 2,,\"{b.text()}\",,pending,2020-01-01,,"
  )
  expect (rows[0].client == rows[1].client) == (a.firm == b.firm)
}

test "a name that's only punctuation is blank, and isn't given to the rows that have none" {
  rows = read_docket(
    "{header}US 1,,\"{each(".", ", .")}\",,pending,2020-01-01,,\nUS 2,,,,pending,2020-01-01,,"
  )
  expect rows.map(row => row.client) == ["", ""]
}
