// A patent filing, as a docket records it.
import time { Date }
import unicode
import ./countries

// A live filing still has work or fees ahead of it, so it ought to have a deadline.
pub table Status | label: Str  | is_live: Bool {
  granted        | "Granted"   | true
  pending        | "Pending"   | true
  expired        | "Expired"   | false
  abandoned      | "Abandoned" | false
  refused        | "Refused"   | false
}

// An office's two-letter code, such as "JP". "EP" and "WO" count as countries here.
pub type Country = Text

// An application number. Its `id` is the same however it's spaced or punctuated.
pub data Number { id: Text, written: Text, country: Country }

// `due` is none where the record names an action and gives no date.
pub data Deadline { action: Text, due: Date? }

pub data Filing {
  number: Number,
  title: Text,
  client: Text,
  kind: Text,
  status: Status,
  filed: Date,
  // The earlier applications that this one links to. They needn't be in the records.
  earlier: List<Number>,
  deadlines: List<Deadline>,
}

// Reads a number that begins with its country's code or "PCT", such as "US 17/204,118".
pub fn Number.parse(text: Str) -> Number? {
  // "Germany 2024-1" is refused, or it would be filed under Georgia's code and leave a false gap.
  upper = text.trim().upper_ascii()
  code_size = upper.bytes.find_where(letter => letter is not 'A'..='Z')
  if code_size != 2 and not upper.starts_with("PCT") { return none }

  id = full_id(groups_in(text).join(""))
  if not id.bytes.any(letter => letter.is_digit()) { return none }
  if id.starts_with("PCT") { return Number { id, written: text.trim(), country: "WO" } }

  code = id.first_bytes(2)
  country = try countries.from_code(code)
  serial = id.strip_prefix(code) else panic("the id begins with its code")
  Number { id: "{country}{serial}", written: text.trim(), country }
}

// The first PCT applications were filed in 1978.
const first_pct_year = "78"

// Offices write a PCT number's year with two digits or four, and its serial with five or six. This
// gives the longest form, and leaves any other id as it is.
pub fn full_id(id: Str) -> Text {
  if id.bytes is not ['P', 'C', 'T', 'A'..='Z', 'A'..='Z', ..] { return id }
  prefix = id.first_bytes(5)
  digits = id.strip_prefix(prefix) else panic("the id begins with its prefix")
  if not (7 <= digits.size <= 10 and digits.bytes.all(it => it.is_digit())) { return id }

  year = digits.first_bytes(if digits.size <= 8 { 2 } else { 4 })
  serial = digits.strip_prefix(year) else panic("the digits begin with the year")
  century = if year.size == 4 { "" } else if year < first_pct_year { "20" } else { "19" }
  "{prefix}{century}{year}{serial.pad_start(6, fill: '0')}"
}

// The runs of letters and of digits in a number, such as "US", "17", "204" and "118".
pub fn groups_in(text: Str) -> List<Text> {
  var spaced = "", was_digit = false
  for letter in narrowed(text).upper_ascii().chars {
    digit = unicode.digit_value(letter)
    if (digit is not none) != was_digit { spaced.add(" ") }
    was_digit = digit is not none
    if digit is some(value) {
      spaced.add("{value}")
    } else {
      spaced.push_char(if letter is 'A'..='Z' { letter } else { ' ' })
    }
  }

  unicode.words(spaced).map(group => "{group}")
}

// The letters that the id leaves out, such as "特願", since one clerk writes them and another
// doesn't.
pub fn Number.unread_letters(self) -> Text {
  var letters = ""
  for letter in narrowed(@written).upper_ascii().chars {
    if letter is not 'A'..='Z' and unicode.is_letter(letter) { letters.push_char(letter) }
  }

  unicode.lower(letters)
}

// Full-width letters count as plain ones, or numbers that differ only in those would be one filing.
fn narrowed(text: Str) -> Text {
  if text.size == text.char_count() { return text }
  var plain = ""
  for letter in text.chars {
    is_wide = letter is 'Ａ'..='Ｚ' | 'ａ'..='ｚ'
    if is_wide { plain.add(unicode.nfkc("{letter}")) } else { plain.push_char(letter) }
  }

  plain
}

pub fn Filing.id(self) -> Str { @number.id }

pub fn Filing.country(self) -> Str { @number.country }
