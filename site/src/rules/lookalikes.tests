// Whole dockets in which two numbers may be one application. Each is read rightly, or refused.
import ./docket { read_docket }
import ./family { all_filings, families_of }
import ./helpers { docket_of, header, refusal }

// There are few numbers, so that rows often repeat one.
type Serial = Int where 0 <= it < 6

test "a link to a PCT number's short form finds the row that has its long form" {
  text = header + """
    PCT/US2019/026513,,Acme,,pending,2020-01-01,,
    "US 17/204,118",,Acme,,granted,2020-01-01,PCT/US2019/026513,
    JP 2020-555001,,Acme,,pending,2020-01-01,PCT/US19/26513,
    """
  repeats = each(
    "",
    "\nPCT/US19/26513,,Acme,,pending,2020-01-01,,\nPCT/US2019/26513,,Acme,,pending,2020-01-01,,",
  )
  families = families_of(read_docket(text + repeats))
  expect families.map(it => it.filings.map(filing => filing.country()).join(" ")) == ["WO US JP"]
  expect families[0].unrecorded().is_empty()

  other_year = "\nPCT/US2018/026513,,Acme,,pending,2020-01-01,,"
  expect families_of(read_docket(text + repeats + other_year)).map(it => it.filings.size) == [3, 1]
}

// The years lie on both sides of 2000, and the serials differ only at one end.
table PctYear    | digits: Str {
  first          | "1978"
  late           | "1999"
  turn           | "2000"
  like_a_century | "2019"
  next           | "2020"
}

table PctSerial | digits: Str {
  low           | "000513"
  plain         | "026513"
  beside        | "026514"
  high          | "126513"
}

type PctOffice = us | cn
data Pct { office: PctOffice, year: PctYear, serial: PctSerial }
data PctForm { has_century: Bool, has_zero: Bool, has_slashes: Bool }

fn Pct.text(self, form: PctForm) -> Text {
  year = if form.has_century { @year.digits } else { "{@year.digits.bytes[2..].utf8_lossy()}" }
  serial = if form.has_zero {
    @serial.digits
  } else {
    @serial.digits.strip_prefix("0") else @serial.digits
  }

  slash = if form.has_slashes { "/" } else { "" }
  "PCT{slash}{@office.name.upper_ascii()}{year}{slash}{serial}"
}

test "two PCT numbers are one exactly when their office, year and serial are, in any form" (
  a: Pct,
  drawn: Pct,
  forms: (PctForm, PctForm),
  is_link: Bool,
) {
  for b in [
    a,
    Pct { ..a, office: drawn.office },
    Pct { ..a, year: drawn.year },
    Pct { ..a, serial: drawn.serial },
  ] {
    (first, second) = (a.text(forms.0), b.text(forms.1))
    text = if is_link { docket_of([first], links: [second]) } else { docket_of([first, second]) }
    expect families_of(read_docket(text)).size == if a == b { 1 } else { 2 }
  }
}

test "a Japanese patent and a utility model with the same digits aren't read as one filing" {
  (patent, model) = ("JP 特願2024-001234", "JP 実願2024-001234")
  expect refusal(docket_of([patent, model]))
    .starts_with("“{patent}” and “{model}” would be read as one number.")
}

// Each of these names a different series of applications.
table Series    | letters: Str {
  patent        | "特願"
  utility_model | "実願"
  korean_design | "디자인"
  cyrillic      | "у"
  latin         | "A"
  full_width    | "Ｕ"
}

data Spelling { series: Series, serial: Serial, is_spaced: Bool, has_suffix: Bool }

// "号" means "number", and is often left off.
fn Spelling.text(self) -> Text {
  (space, suffix) = (if @is_spaced { " " } else { "" }, if @has_suffix { "号" } else { "" })
  "JP {@series.letters}{space}{@serial}{suffix}"
}

test "two spellings of a number are one filing, and two numbers never are" (
  a: Spelling,
  b: Spelling,
  is_link: Bool,
) {
  text = if is_link {
    docket_of([a.text()], links: [b.text()])
  } else {
    docket_of([a.text(), b.text()])
  }

  if a.series == b.series and a.serial == b.serial {
    expect families_of(read_docket(text)).size == 1
  } else if a.serial == b.serial {
    expect refusal(text) != "accepted" or families_of(read_docket(text)).size == 2
  } else {
    expect families_of(read_docket(text)).size == 2
  }
}

test "a link that nearly names a row is refused, since it would split the family" {
  (recorded, link) = each(
    ("US 17/204,118", "US 17/204,118,17/204,119"),
    ("US 17/204,118", "US 63/000,001 & 17/204,118"),
    ("US 17/204,118", "US 17/204,118 (provisional)"),
    ("JP 2", "GB 1, JP 2"),
    ("EP 16735723.3", "EP 16735723"),
    ("GB 2016437.3", "UK 2016437"),
    ("KR 2022-7023120", "KR 10-2022-7023120"),
  )
  expect refusal(docket_of([recorded], links: [link]))
    .starts_with("The link “{link}” has no row, but looks like “{recorded}”.")
}

table Application | written: Str {
  american        | "US 17/204,118"
  european        | "EP 16735723.3"
  international   | "PCT/JP2020/012345"
  japanese        | "JP 2020-012345"
  mexican         | "MX/a/2020/001234"
}

table Joint | between: Str {
  space     | " "
  comma     | ","
  slash     | " / "
  wide      | "；"
  word      | " or "
}

table Extra | beside: Str {
  note      | "(parent)"
  kind_code | "A1"
  serial    | "63/000,001"
  number    | "GB 7"
}

test "whatever is typed beside a link, its family is whole or the docket is refused" (
  parent: Application,
  joint: Joint,
  extra: Extra,
  is_first: Bool,
  has_row: Bool,
) {
  parts = [parent.written, extra.beside]
  link = (if is_first { parts[..] } else { parts.reversed()[..] }).join(joint.between)
  numbers: List<Text> = [parent.written, link]
  row_count = Int(has_row)
  text = docket_of(numbers[..row_count], links: numbers[row_count..])
  expect refusal(text) != "accepted" or families_of(read_docket(text)).size == 1
}

test "whatever is typed beside a PCT link in any form, its family is whole or it's refused" (
  parent: Pct,
  forms: (PctForm, PctForm),
  joint: Joint,
  extra: Extra,
  is_first: Bool,
) {
  parts: List<Text> = [parent.text(forms.1), extra.beside]
  link = (if is_first { parts[..] } else { parts.reversed()[..] }).join(joint.between)
  text = docket_of([parent.text(forms.0)], links: [link])
  expect refusal(text) != "accepted" or families_of(read_docket(text)).size == 1
}

test "a link is never refused for being another application's" (
  parent: Application,
  linked: Application,
  has_row: Bool,
) {
  numbers: List<Text> = [parent.written, linked.written]
  row_count = Int(has_row)
  rows = read_docket(docket_of(numbers[..row_count], links: numbers[row_count..]))
  expect families_of(rows).size == if linked == parent { 1 } else { 2 }
}

test "rows with and without a check digit aren't counted as two filings" {
  expect refusal(docket_of(["EP 16735723.3", "EP 16735723"]))
    .starts_with("“EP 16735723.3” and “EP 16735723” differ only by a check digit.")
}

// Each is another application, though some begin as others do.
table Stem | written: Str    | respelled: Str {
  european | "EP 16735723"   | "ep16735723"
  shorter  | "EP 1673572"    | "EP 1 673 572"
  british  | "GB 16735723"   | "UK 16735723"
  dotted   | "US 17.204.118" | "US 17/204,118"
  neighbor | "US 17.204.119" | "US 17/204,119"
}

table Ending | written: Str | digit: Str {
  bare       | ""           | ""
  five       | ".5"         | "5"
  spaced     | " . 5"       | "5"
  wide       | "．５"       | "5"
  four       | ".4"         | "4"
  ten        | ".X"         | "X"
  small_ten  | ".x"         | "X"
}

data Checked { stem: Stem, is_respelled: Bool, ending: Ending }

fn Checked.text(self) -> Text {
  "{if @is_respelled { @stem.respelled } else { @stem.written }}{@ending.written}"
}

test "an application is counted once whatever its check digits, or else two of its rows are named" (
  a: Checked,
  b: Checked,
  c: Checked,
) {
  numbers = [a, b, c]
  text = docket_of(numbers.map(it => it.text()))
  said = refusal(text)
  twins = numbers.filter(
    it => numbers.any(other => other.stem == it.stem and other.ending.digit != it.ending.digit)
  )
  if twins.is_empty() {
    expect all_filings(families_of(read_docket(text))).size
      == Set.of(numbers.map(it => it.stem)).size
  } else {
    expect twins.any(
      it => twins.any(
        other => it.stem == other.stem
          and it.ending.digit != other.ending.digit
          and said.contains("“{it.text()}” and “{other.text()}”")
      )
    )
  }
}

test "numbers that differ only by a note, a kind code or a check digit are refused, and named" {
  (a, b, row_count) = each(
    ("EP 18837778.2", "EP 18837778.3", 1),
    ("EP 18837778.2", "EP 18837778 (parent)", 1),
    ("EP 18837778.2", "EP 188377782 A1", 2),
    ("EP 3456789 B1", "EP 3456789 A1", 1),
    ("EP 3456789 B1", "EP 3456789 A1", 2),
    ("US 17/204,118", "US 17/204,118 (granted)", 2),
    ("US 62/810,909 (provisional)", "US 62/810,909 (priority)", 0),
  )
  numbers: List<Text> = [a, b]
  said = refusal(docket_of(numbers[..row_count], links: numbers[row_count..]))
  expect said.contains("“{a}”") and said.contains("“{b}”")
}

test "a number may have a kind code, and may differ from another by a letter or a digit" {
  (a, b, row_count, family_count) = each(
    ("EP 3456789 B1", "EP 3456789 B1", 1, 1),
    ("JP 2024-1", "JP 2024-1 U", 2, 2),
    ("GB 1", "GB 2", 2, 2),
    ("EP 1673572.3", "EP 16735723.5", 2, 2),
    ("US 62/810,909", "US 62/810,908", 1, 2),
  )
  numbers: List<Text> = [a, b]
  rows = read_docket(docket_of(numbers[..row_count], links: numbers[row_count..]))
  expect families_of(rows).size == family_count
}

test "only A or B with one digit is a kind code, and only round brackets hold a note" {
  expect refusal(docket_of(["DE 1234567", "DE 1234567-B2"])).starts_with(
    "“DE 1234567” and “DE 1234567-B2” differ only by a kind code or a note in brackets."
  )
  other = each("DE 1234567 C1", "DE 1234567 B", "DE 1234567.12", "DE 1234567 [parent]")
  expect families_of(read_docket(docket_of(["DE 1234567", other]))).size == 2
}

// Each is another application, though some differ only in a letter, or in how many digits follow
// it.
table Base      | written: Str        | respelled: Str {
  european      | "EP 3456789"        | "ep3456789"
  neighbor      | "EP 3456788"        | "EP 3 456 788"
  british       | "GB 3456789"        | "UK 3456789"
  international | "PCT/US2019/026513" | "PCT/US19/26513"
  patent        | "JP 2024-1"         | "jp20241"
  model         | "JP 2024-1 U1"      | "JP 2024-1U1"
  italian       | "IT 2010A12"        | "IT 2010 A 12"
  next_italian  | "IT 2010A13"        | "IT 2010 A 13"
}

table KindCode | written: Str | code: Str {
  bare         | ""           | ""
  published    | " A1"        | "A1"
  close        | "a1"         | "A1"
  granted      | " B1"        | "B1"
  wide         | " Ｂ２"      | "B2"
}

table Note | written: Str       | words: Str {
  bare     | ""                 | ""
  parent   | " (parent)"        | "parent"
  wide     | "（Parent）"       | "parent"
  dotted   | " (div. 2)"        | "div2"
  nested   | " (see (a) above)" | "seeaabove"
}

type RowCount = Int where 0 <= it <= 2
data Dressed { base: Base, is_respelled: Bool, ending: Ending, kind: KindCode, note: Note }

fn Dressed.text(self) -> Text {
  base = if @is_respelled { @base.respelled } else { @base.written }
  "{base}{@ending.written}{@kind.written}{@note.written}"
}

test "however two rows or links dress an application's number, it's never read as two" (
  a: Dressed,
  drawn: Dressed,
  row_count: RowCount,
) {
  for b in [drawn, Dressed { ..drawn, base: a.base }] {
    numbers = [a.text(), b.text()]
    text = docket_of(numbers[..row_count], links: numbers[row_count..])
    said = refusal(text)
    is_alike =
      (a.ending.digit, a.kind.code, a.note.words) == (b.ending.digit, b.kind.code, b.note.words)

    // A PCT number's two forms are one number only when nothing follows them.
    has_two_forms = a.base == :international and a.is_respelled != b.is_respelled
    if a.base == b.base and is_alike and not (has_two_forms and said != "accepted") {
      expect families_of(read_docket(text)).size == 1
    } else if a.base == b.base {
      expect said.contains("“{a.text()}”") and said.contains("“{b.text()}”")
    } else if row_count == 2 {
      // A link may be refused for holding another number, but two applications' rows always open.
      expect families_of(read_docket(text)).size == 2
    }
  }
}

data Dated { serial: Serial, is_later: Bool, is_respelled: Bool, follows_blank_row: Bool }

fn Dated.number(self) -> Text { "{if @is_respelled { "us-" } else { "US " }}{@serial}" }

fn Dated.date(self) -> Str {
  if @is_later { "2021-01-02" } else { "2021-01-01" }
}

test "a docket is refused exactly when a filing has two dates, and two such rows are named" (
  first: Dated,
  others: List<Dated>,
) {
  // The header is row 1, and a title that has two lines is still in one row.
  var text: Text = header, row_number = 1, placed = List<(Int, Dated)>()
  for it in [first] + others {
    if it.follows_blank_row { text.add(",,,,,,,\n") }
    row_number += if it.follows_blank_row { 2 } else { 1 }
    placed.push((row_number, it))
    text.add("{it.number()},\"Sail\nand mast\",,,pending,{it.date()},,\n")
  }

  var right_answers = List<Text>()
  for (here, a) in placed {
    for (there, b) in placed {
      if a.serial != b.serial or a.is_later == b.is_later { continue }
      right_answers.push(
        "“{a.number()}” was filed on {a.date()} in row {here}, but on {b.date()} in row {there}."
      )
    }
  }

  said = refusal(text)
  expect if right_answers.is_empty() {
    said == "accepted"
  } else {
    right_answers.any(it => said.starts_with(it))
  }
}

test "of several mistakes, the clerk hears of a clash, then a link, then twins, and then dates" {
  dates = """
    EP 18837778.2,Sail,Acme,,granted,2018-01-01,,
    EP 18837778.2,Sail,Acme,,granted,2018-01-01,,
    US 1,Keel,Acme,,granted,2019-01-01,,
    US 1,Keel,Acme,,granted,2019-01-02,,
    """
  with_twins = dates.replace("\nEP 18837778.2", "\nEP 18837778.3")
  with_link = "{with_twins}\nJP 9,Mast,Acme,,granted,2020-01-01,US 1 (parent),"
  with_clash = "{with_link}\nJP 特願7,Oar,Acme,,granted,2020-01-01,JP 実願7,"
  expect refusal(header + with_clash)
    .starts_with("“JP 特願7” and “JP 実願7” would be read as one number.")
  expect refusal(header + with_link)
    .starts_with("The link “US 1 (parent)” has no row, but looks like “US 1”.")
  expect refusal(header + with_twins)
    .starts_with("“EP 18837778.2” and “EP 18837778.3” differ only by a check digit.")
  expect refusal(header + dates)
    .starts_with("“US 1” was filed on 2019-01-01 in row 4, but on 2019-01-02 in row 5.")
}
