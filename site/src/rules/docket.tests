import ./deadlines { lacks_deadline }
import ./family { all_filings, families_of }
import ./helpers { day, due, undated }

const header = "Number,Title,Client,Kind,Status,Filed,Earlier,Deadlines\n"

fn refusal(text: Str) -> Text {
  _ = read_docket(text) catch problem { return problem.why }
  "accepted"
}

test "a row has lists of links and deadlines" {
  rows = read_docket(
    header
      + `jp 5,Sail,Acme,Divisional, Granted ,2020-02-03,"US 1,2; IN 1234/DEL/2015;",Fee @ 2027-03-01; Reply; 2028-01-01`
      + "\n,,,,,,,\n"
  )
  expect rows.size == 1
  expect rows[0].country() == "JP"
    and rows[0].status == :granted
    and rows[0].filed == day("2020-02-03")
  expect rows[0].earlier.map(number => number.id) == ["US12", "IN1234DEL2015"]
  expect rows[0].deadlines
    == [due("2027-03-01"), undated, Deadline { action: "Deadline", due: day("2028-01-01") }]
}

test "a spreadsheet's semicolons and byte-order mark are read" {
  rows = read_docket("\u{feff}{header.replace(",", ";")}US 1;;;;pending;2020-01-01;;\r\n")
  expect all_filings(families_of(rows)).map(it => "{it.title}, {it.client}") == ["US 1, No client"]
}

test "a mistake is refused, with its row" {
  (line, why) = each(
    (
      "17/204,,,,pending,2020-01-01,,",
      "“17/204” isn't a number that begins with its country, as US 17/204,118 does.",
    ),
    (
      "US 2,,,,allowed,2020-01-01,,",
      "“allowed” isn't granted, pending, expired, abandoned or refused.",
    ),
    ("US 2,,,,pending,1/2/20,,", "“1/2/20” isn't a date such as 2027-03-01."),
    (
      "US 2,,,,pending,2020-01-01,,Fee @ 2027-02-30",
      "“2027-02-30” isn't a date such as 2027-03-01.",
    ),
    (
      `US 2,,,,pending,2020-01-01,"GB 12345, JP 67890",`,
      "“GB 12345, JP 67890” looks like two numbers. Put a semicolon between them.",
    ),
  )
  expect refusal("{header}US 1,,,,pending,2020-01-01,,\n{line}") == "Row 3: {why}"
}

test "a file that isn't a docket is refused" {
  expect refusal(header) == "It has no filings."
  expect refusal("Number,Title\nUS 1,Sail") == "It has no “client” column."
  expect refusal(header + `"US 1`).starts_with("That isn't valid CSV")
  expect refusal("") != "accepted"
}

test "the sample has 32 inventions, and repeats three of its rows" {
  rows = read_docket(sample)
  families = families_of(rows)
  expect families.size == 32 and all_filings(families).size == rows.size - 3
  expect families.all(family => family.filings.all(filing => filing.title == family.title()))
}

test "two deadlines with a comma between them aren't read as one" {
  expect refusal("{header}US 1,,,,pending,2020-01-01,," + `"Fee @ 2027-01-09, Reply @ 2027-06-01"`)
    .starts_with("Row 2:")
}

test "a bare date isn't swallowed by the action that follows it" {
  both = "2027-01-09, Reply @ 2027-06-01"
  expect refusal("{header}US 1,,,,pending,2020-01-01,,\"{both}\"")
    == "Row 2: “{both}” looks like two deadlines. Put a semicolon between them."
}

test "two links with a comma between them aren't read as one, which would split a family" {
  both = each(
    "CN 201880015200.X,JP 2016-534651",
    "EP 1234567 A1, US 17/204,118",
    "US 17/204,118, 17/204,119",
  )
  expect refusal("{header}US 1,,,,pending,2020-01-01,\"{both}\",")
    == "Row 2: “{both}” looks like two numbers. Put a semicolon between them."
}

test "one number with letters or commas in it isn't taken for two" {
  one = each("IT MI2010A001234", "IN 1234/DELNP/2015", "CN 201880015200.X", "US 17/204, 118")
  expect refusal("{header}US 1,,,,pending,2020-01-01,\"{one}\",") == "accepted"
}

// There are few numbers, so that rows often repeat one.
type Serial = Int where 0 <= it < 6
data Written { serial: Serial, status: Status, earlier: List<Serial>, dues: List<u16?> }

fn date_after(days: u16) -> Date {
  day("1990-01-01").plus_days(days) else panic("that's a date")
}

fn number_of(serial: Serial) -> Number {
  Number { id: "US17{serial}", written: "US 17,{serial}", country: "US" }
}

test "every row reads back as it was written, in order, with no deadline added or lost" (
  first: Written,
  others: List<Written>,
  filed: [u16; 6],
) {
  var text: Text = header, expected = List<Filing>()
  for at, it in [first] + others {
    filing = Filing {
      number: number_of(it.serial),
      title: "Sail {at}",
      client: "Müller, Kiln & {at}",
      kind: "Kind {at}",
      status: it.status,
      filed: date_after(filed[it.serial]),
      earlier: it.earlier.map(number_of),
      deadlines: it.dues.map(days => Deadline { action: "Fee, late", due: days.map(date_after) }),
    }

    cells: List<Text> = [
      filing.number.written,
      filing.title,
      filing.client,
      filing.kind,
      it.status.label,
      "{filing.filed}",
      filing.earlier.map(number => number.written).join("; "),
      it.dues.map(days => days.map(n => "Fee, late @ {date_after(n)}") else "Fee, late").join("\n"),
    ]
    text.add("{cells.map(value => "\"{value}\"").join(",")}\r\n")
    expected.push(filing)
  }

  expect read_docket(text) == expected
}

// These differ by a letter, an accent or a space, so they may well be different clients.
table Firm | name: Str {
  muller   | "Müller Kiln"
  plain    | "Muller Kiln"
  kilns    | "Müller Kilns"
  joined   | "MüllerKiln"
}

data Typed {
  firm: Firm,
  is_capitals: Bool,
  is_decomposed: Bool,
  space: Space,
  marks: List<(Mark, u8)>,
}

table Mark   | text: Str {
  full_stop  | "."
  comma      | ","
  wide_stop  | "．"
  wide_comma | "，"
}

table Space | text: Str {
  single    | " "
  doubled   | "  "
  no_break  | "\u{a0}"
  new_line  | "\n"
}

fn Typed.text(self) -> Text {
  spaced = @firm.name.replace(" ", @space.text)
  var marked = ""
  for at, letter in "{spaced} ".chars.list() {
    for (mark, place) in @marks {
      if place % 16 == at { marked.add(mark.text) }
    }

    marked.push_char(letter)
  }

  cased = if @is_capitals { unicode.upper(marked) } else { marked }
  if @is_decomposed { unicode.nfd(cased) } else { cased }
}

test "two rows have one client exactly when they name one firm, however it's typed" (
  a: Typed,
  b: Typed,
) {
  rows = read_docket(
    "{header}US 1,,\"{a.text()}\",,pending,2020-01-01,,\nUS 2,,\"{b.text()}\",,pending,2020-01-01,,"
  )
  expect (rows[0].client == rows[1].client) == (a.firm == b.firm)
}

test "a name that's only punctuation is blank, and isn't given to the rows that have none" {
  rows = read_docket(
    "{header}US 1,,\"{each(".", ", .")}\",,pending,2020-01-01,,\nUS 2,,,,pending,2020-01-01,,"
  )
  expect rows.map(row => row.client) == ["", ""]
}

test "a link that nearly names a row is refused, since it would split the family" {
  (recorded, link) = each(
    ("US 17/204,118", "US 17/204,118,17/204,119"),
    ("US 17/204,118", "US 63/000,001 & 17/204,118"),
    ("US 17/204,118", "US 17/204,118 (provisional)"),
    ("JP 2", "GB 1, JP 2"),
    ("EP 16735723.3", "EP 16735723"),
    ("GB 2016437.3", "UK 2016437"),
    ("KR 2022-7023120", "KR 10-2022-7023120"),
  )
  expect refusal(
    "{header}\"{recorded}\",,,,granted,2020-01-01,,\nJP 9,,,,pending,2021-01-01,\"{link}\","
  ).starts_with("The link “{link}” has no row, but looks like “{recorded}”.")
}

table Application | written: Str {
  american        | "US 17/204,118"
  european        | "EP 16735723.3"
  international   | "PCT/JP2020/012345"
  japanese        | "JP 2020-012345"
  mexican         | "MX/a/2020/001234"
}

table Joint | between: Str {
  space     | " "
  comma     | ","
  slash     | " / "
  wide      | "；"
  word      | " or "
}

table Extra | beside: Str {
  note      | "(parent)"
  kind_code | "A1"
  serial    | "63/000,001"
  number    | "GB 7"
}

// JP 9 links to `link`. The parent has a row, or else is only what CN 8 links to.
fn docket_linking(link: Str, parent: Application, has_row: Bool) -> Text {
  first = if has_row {
    "\"{parent.written}\",,,,granted,2020-01-01,,"
  } else {
    "CN 8,,,,granted,2020-01-01,\"{parent.written}\","
  }

  "{header}{first}\nJP 9,,,,pending,2021-01-01,\"{link}\","
}

test "whatever is typed beside a link, its family is whole or the docket is refused" (
  parent: Application,
  joint: Joint,
  extra: Extra,
  is_first: Bool,
  has_row: Bool,
) {
  parts = [parent.written, extra.beside]
  link = (if is_first { parts[..] } else { parts.reversed()[..] }).join(joint.between)
  text = docket_linking(link, parent, has_row)
  expect refusal(text) != "accepted" or families_of(read_docket(text)).size == 1
}

test "a link is never refused for being another application's" (
  parent: Application,
  linked: Application,
  has_row: Bool,
) {
  rows = read_docket(docket_linking(linked.written, parent, has_row))
  expect families_of(rows).size == if linked == parent { 1 } else { 2 }
}

test "a Japanese patent and a utility model with the same digits aren't read as one filing" {
  (patent, model) = ("JP 特願2024-001234", "JP 実願2024-001234")
  expect refusal(
    "{header}{patent},,Acme,,granted,2024-01-01,,\n{model},,Brill,,pending,2024-01-01,,"
  ).starts_with("“{patent}” and “{model}” would be read as one number.")
}

// Each of these names a different series of applications.
table Series    | letters: Str {
  patent        | "特願"
  utility_model | "実願"
  korean_design | "디자인"
  cyrillic      | "у"
  latin         | "A"
  full_width    | "Ｕ"
}

data Spelling { series: Series, serial: Serial, is_spaced: Bool, has_suffix: Bool }

// "号" means "number", and is often left off.
fn Spelling.text(self) -> Text {
  (space, suffix) = (if @is_spaced { " " } else { "" }, if @has_suffix { "号" } else { "" })
  "JP {@series.letters}{space}{@serial}{suffix}"
}

test "two spellings of a number are one filing, and two numbers never are" (
  a: Spelling,
  b: Spelling,
  is_link: Bool,
) {
  second = if is_link {
    "CN 8,,,,pending,2020-01-01,{b.text()},"
  } else {
    "{b.text()},,,,pending,2020-01-01,,"
  }

  text = "{header}{a.text()},,,,pending,2020-01-01,,\n{second}"
  if a.series == b.series and a.serial == b.serial {
    expect families_of(read_docket(text)).size == 1
  } else if a.serial == b.serial {
    expect refusal(text) != "accepted" or families_of(read_docket(text)).size == 2
  } else {
    expect families_of(read_docket(text)).size == 2
  }
}

test "a date that's written without its @ isn't lost in the next deadline's action" {
  both = "Fee 2027-01-09, Reply @ 2027-06-01"
  expect refusal("{header}US 1,,,,pending,2020-01-01,,\"{both}\"")
    == "Row 2: “{both}” looks like two deadlines. Put a semicolon between them."
}

table Wording | before: Str | after: Str {
  proper      | "Fee @ "    | ""
  alone       | ""          | ""
  no_sign     | "Fee "      | ""
  colon       | "Fee:"      | ""
  date_first  | ""          | " fee"
  bracketed   | "Fee ("     | ")"
}

table Break | between: Str {
  semicolon | "; "
  comma     | ", "
  slash     | " / "
  ampersand | " & "
  bar       | "|"
  wide      | "；"
  old_mac   | "\r"
}

test "however two dates are listed, both are read, or the filing is flagged, or it's refused" (
  first: Wording,
  second: Wording,
  gap: Break,
) {
  both = "{first.before}2027-01-09{first.after}{gap.between}{second.before}2027-06-01{second.after}"
  text = "{header}US 1,,,,pending,2020-01-01,,\"{both}\""
  if refusal(text) != "accepted" {
    expect gap != :semicolon
    return
  }

  filing = read_docket(text)[0]
  expect lacks_deadline(filing)
    or filing.deadlines.map(it => it.due) == [some(day("2027-01-09")), some(day("2027-06-01"))]
}

test "an action may mention a date of its own" {
  action = each(
    "Reply to the letter of 2026-10-01",
    "Reply to 2026-10-01 non-final action",
    "Reply, extended (mailed 2026-10-01)",
  )
  rows = read_docket("{header}US 1,,,,pending,2020-01-01,,\"{action} @ 2027-01-01\"")
  expect rows[0].deadlines == [Deadline { action, due: day("2027-01-01") }]
}

test "a link to a PCT number's short form finds the row that has its long form" {
  text = header + """
    PCT/US2019/026513,,Acme,,pending,2020-01-01,,
    "US 17/204,118",,Acme,,granted,2020-01-01,PCT/US2019/026513,
    JP 2020-555001,,Acme,,pending,2020-01-01,PCT/US19/26513,
    """
  repeats = each(
    "",
    "\nPCT/US19/26513,,Acme,,pending,2020-01-01,,\nPCT/US2019/26513,,Acme,,pending,2020-01-01,,",
  )
  families = families_of(read_docket(text + repeats))
  expect families.map(it => it.filings.map(filing => filing.country()).join(" ")) == ["WO US JP"]
  expect families[0].unrecorded().is_empty()

  other_year = "\nPCT/US2018/026513,,Acme,,pending,2020-01-01,,"
  expect families_of(read_docket(text + repeats + other_year)).map(it => it.filings.size) == [3, 1]
}

// The years lie on both sides of 2000, and the serials differ only at one end.
table PctYear    | digits: Str {
  first          | "1978"
  late           | "1999"
  turn           | "2000"
  like_a_century | "2019"
  next           | "2020"
}

table PctSerial | digits: Str {
  low           | "000513"
  plain         | "026513"
  beside        | "026514"
  high          | "126513"
}

type PctOffice = us | cn
data Pct { office: PctOffice, year: PctYear, serial: PctSerial }
data PctForm { has_century: Bool, has_zero: Bool, has_slashes: Bool }

fn Pct.text(self, form: PctForm) -> Text {
  year = if form.has_century { @year.digits } else { "{@year.digits.bytes[2..].utf8_lossy()}" }
  serial = if form.has_zero {
    @serial.digits
  } else {
    @serial.digits.strip_prefix("0") else @serial.digits
  }

  slash = if form.has_slashes { "/" } else { "" }
  "PCT{slash}{@office.name.upper_ascii()}{year}{slash}{serial}"
}

test "two PCT numbers are one exactly when their office, year and serial are, in any form" (
  a: Pct,
  drawn: Pct,
  forms: (PctForm, PctForm),
  is_link: Bool,
) {
  for b in [
    a,
    Pct { ..a, office: drawn.office },
    Pct { ..a, year: drawn.year },
    Pct { ..a, serial: drawn.serial },
  ] {
    second = if is_link {
      "JP 9,,,,pending,2020-01-01,{b.text(forms.1)},"
    } else {
      "{b.text(forms.1)},,,,pending,2020-01-01,,"
    }

    rows = read_docket("{header}{a.text(forms.0)},,,,pending,2020-01-01,,\n{second}")
    expect families_of(rows).size == if a == b { 1 } else { 2 }
  }
}

test "whatever is typed beside a PCT link in any form, its family is whole or it's refused" (
  parent: Pct,
  forms: (PctForm, PctForm),
  joint: Joint,
  extra: Extra,
  is_first: Bool,
) {
  parts: List<Text> = [parent.text(forms.1), extra.beside]
  link = (if is_first { parts[..] } else { parts.reversed()[..] }).join(joint.between)
  text =
    "{header}{parent.text(forms.0)},,,,pending,2020-01-01,,\nJP 9,,,,pending,2021-01-01,\"{link}\","
  expect refusal(text) != "accepted" or families_of(read_docket(text)).size == 1
}

// A pending row for each number, all filed on one day.
fn docket_of(numbers: [Text]) -> Text {
  header + numbers.map(number => "\"{number}\",,Acme,,pending,2020-01-01,,").join("\n")
}

test "rows with and without a check digit aren't counted as two filings" {
  expect refusal(docket_of(["EP 16735723.3", "EP 16735723"]))
    .starts_with("“EP 16735723.3” and “EP 16735723” differ only by a check digit.")
}

// Each is another application, though some begin as others do.
table Stem | written: Str    | respelled: Str {
  european | "EP 16735723"   | "ep16735723"
  shorter  | "EP 1673572"    | "EP 1 673 572"
  british  | "GB 16735723"   | "UK 16735723"
  dotted   | "US 17.204.118" | "US 17/204,118"
  neighbor | "US 17.204.119" | "US 17/204,119"
}

table Ending | written: Str | digit: Str {
  bare       | ""           | ""
  five       | ".5"         | "5"
  spaced     | " . 5"       | "5"
  wide       | "．５"       | "5"
  four       | ".4"         | "4"
  ten        | ".X"         | "X"
  small_ten  | ".x"         | "X"
}

data Checked { stem: Stem, is_respelled: Bool, ending: Ending }

fn Checked.text(self) -> Text {
  "{if @is_respelled { @stem.respelled } else { @stem.written }}{@ending.written}"
}

test "an application is counted once whatever its check digits, or else two of its rows are named" (
  a: Checked,
  b: Checked,
  c: Checked,
) {
  numbers = [a, b, c]
  text = docket_of(numbers.map(it => it.text()))
  said = refusal(text)
  twins = numbers.filter(
    it => numbers.any(other => other.stem == it.stem and other.ending.digit != it.ending.digit)
  )
  if twins.is_empty() {
    expect all_filings(families_of(read_docket(text))).size
      == Set.of(numbers.map(it => it.stem)).size
  } else {
    expect twins.any(
      it => twins.any(
        other => it.stem == other.stem
          and it.ending.digit != other.ending.digit
          and said.contains("“{it.text()}” and “{other.text()}”")
      )
    )
  }
}

data Dated { serial: Serial, is_later: Bool, is_respelled: Bool, follows_blank_row: Bool }

test "a docket is refused exactly when a filing has two dates, and two such rows are named" (
  first: Dated,
  others: List<Dated>,
) {
  // The header is row 1, and a title that has two lines is still in one row.
  var text: Text = header, row_number = 1, placed = List<(Int, Dated)>()
  for it in [first] + others {
    if it.follows_blank_row { text.add(",,,,,,,\n") }
    row_number += if it.follows_blank_row { 2 } else { 1 }
    placed.push((row_number, it))
    text.add("{it.number()},\"Sail\nand mast\",,,pending,{it.date()},,\n")
  }

  var right_answers = List<Text>()
  for (here, a) in placed {
    for (there, b) in placed {
      if a.serial != b.serial or a.is_later == b.is_later { continue }
      right_answers.push(
        "“{a.number()}” was filed on {a.date()} in row {here}, but on {b.date()} in row {there}."
      )
    }
  }

  said = refusal(text)
  expect if right_answers.is_empty() {
    said == "accepted"
  } else {
    right_answers.any(it => said.starts_with(it))
  }
}

fn Dated.number(self) -> Text { "{if @is_respelled { "us-" } else { "US " }}{@serial}" }

fn Dated.date(self) -> Str {
  if @is_later { "2021-01-02" } else { "2021-01-01" }
}

// A docket with a row for each of `rows`, and then a filing of its own for each link.
fn docket_with(rows: [Text], links: [Text]) -> Text {
  var text = docket_of(rows)
  for at, link in links { text.add("\nAU {at},,Acme,,pending,2021-01-01,\"{link}\",") }
  text
}

test "numbers that differ only by a note, a kind code or a check digit are refused, and named" {
  (a, b, row_count) = each(
    ("EP 18837778.2", "EP 18837778.3", 1),
    ("EP 18837778.2", "EP 18837778 (parent)", 1),
    ("EP 18837778.2", "EP 188377782 A1", 2),
    ("EP 3456789 B1", "EP 3456789 A1", 1),
    ("EP 3456789 B1", "EP 3456789 A1", 2),
    ("US 17/204,118", "US 17/204,118 (granted)", 2),
    ("US 62/810,909 (provisional)", "US 62/810,909 (priority)", 0),
  )
  numbers: List<Text> = [a, b]
  said = refusal(docket_with(numbers[..row_count], numbers[row_count..]))
  expect said.contains("“{a}”") and said.contains("“{b}”")
}

test "a number may have a kind code, and may differ from another by a letter or a digit" {
  (a, b, row_count, family_count) = each(
    ("EP 3456789 B1", "EP 3456789 B1", 1, 1),
    ("JP 2024-1", "JP 2024-1 U", 2, 2),
    ("GB 1", "GB 2", 2, 2),
    ("EP 1673572.3", "EP 16735723.5", 2, 2),
    ("US 62/810,909", "US 62/810,908", 1, 2),
  )
  numbers: List<Text> = [a, b]
  rows = read_docket(docket_with(numbers[..row_count], numbers[row_count..]))
  expect families_of(rows).size == family_count
}

expect all_filings(families_of(read_docket(sample))).size == 168

// Each is another application, though some differ only in a letter, or in how many digits follow
// it.
table Base      | written: Str        | respelled: Str {
  european      | "EP 3456789"        | "ep3456789"
  neighbor      | "EP 3456788"        | "EP 3 456 788"
  british       | "GB 3456789"        | "UK 3456789"
  international | "PCT/US2019/026513" | "PCT/US19/26513"
  patent        | "JP 2024-1"         | "jp20241"
  model         | "JP 2024-1 U1"      | "JP 2024-1U1"
  italian       | "IT 2010A12"        | "IT 2010 A 12"
  next_italian  | "IT 2010A13"        | "IT 2010 A 13"
}

table KindCode | written: Str | code: Str {
  bare         | ""           | ""
  published    | " A1"        | "A1"
  close        | "a1"         | "A1"
  granted      | " B1"        | "B1"
  wide         | " Ｂ２"      | "B2"
}

table Note | written: Str       | words: Str {
  bare     | ""                 | ""
  parent   | " (parent)"        | "parent"
  wide     | "（Parent）"       | "parent"
  dotted   | " (div. 2)"        | "div2"
  nested   | " (see (a) above)" | "seeaabove"
}

type RowCount = Int where 0 <= it <= 2
data Dressed { base: Base, is_respelled: Bool, ending: Ending, kind: KindCode, note: Note }

fn Dressed.text(self) -> Text {
  base = if @is_respelled { @base.respelled } else { @base.written }
  "{base}{@ending.written}{@kind.written}{@note.written}"
}

test "however two rows or links dress an application's number, it's never read as two" (
  a: Dressed,
  drawn: Dressed,
  row_count: RowCount,
) {
  for b in [drawn, Dressed { ..drawn, base: a.base }] {
    numbers = [a.text(), b.text()]
    text = docket_with(numbers[..row_count], numbers[row_count..])
    said = refusal(text)
    is_alike =
      (a.ending.digit, a.kind.code, a.note.words) == (b.ending.digit, b.kind.code, b.note.words)

    // A PCT number's two forms are one number only when nothing follows them.
    has_two_forms = a.base == :international and a.is_respelled != b.is_respelled
    if a.base == b.base and is_alike and not (has_two_forms and said != "accepted") {
      expect families_of(read_docket(text)).size == 1
    } else if a.base == b.base {
      expect said.contains("“{a.text()}”") and said.contains("“{b.text()}”")
    } else if row_count == 2 {
      // A link may be refused for holding another number, but two applications' rows always open.
      expect families_of(read_docket(text)).size == 2
    }
  }
}
