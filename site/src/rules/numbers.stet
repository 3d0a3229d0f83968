// How one application number is read. lookalikes.stet compares a docket's numbers with each other.
import unicode
import ./countries
import ./filing { Country }

// An application number. Its `id` is the same however it's spaced or punctuated.
pub data Number { id: Text, written: Text, country: Country }

// Reads a number that begins with its country's code or "PCT", such as "US 17/204,118".
pub fn Number.parse(text: Str) -> Number? {
  // "Germany 2024-1" is refused, or it would be filed under Georgia's code and leave a false gap.
  upper = text.trim().upper_ascii()
  code_size = upper.bytes.find_where(letter => letter is not 'A'..='Z')
  if code_size != 2 and not upper.starts_with("PCT") { return none }

  id = full_id(groups_in(text).join(""))
  if not id.bytes.any(letter => letter.is_digit()) { return none }
  if id.starts_with("PCT") { return Number { id, written: text.trim(), country: "WO" } }

  code = id.first_bytes(2)
  country = try countries.from_code(code)
  serial = id.strip_prefix(code) else panic("the id begins with its code")
  Number { id: "{country}{serial}", written: text.trim(), country }
}

// The first PCT applications were filed in 1978.
const first_pct_year = "78"

// Offices write a PCT number's year with two digits or four, and its serial with five or six. This
// gives the longest form, and leaves any other id as it is.
pub fn full_id(id: Str) -> Text {
  if id.bytes is not ['P', 'C', 'T', 'A'..='Z', 'A'..='Z', ..] { return id }
  prefix = id.first_bytes(5)
  digits = id.strip_prefix(prefix) else panic("the id begins with its prefix")
  if not (7 <= digits.size <= 10 and digits.bytes.all(it => it.is_digit())) { return id }

  year = digits.first_bytes(if digits.size <= 8 { 2 } else { 4 })
  serial = digits.strip_prefix(year) else panic("the digits begin with the year")
  century = if year.size == 4 { "" } else if year < first_pct_year { "20" } else { "19" }
  "{prefix}{century}{year}{serial.pad_start(6, fill: '0')}"
}

// The runs of letters and of digits in a number, such as "US", "17", "204" and "118".
pub fn groups_in(text: Str) -> List<Text> {
  var spaced = "", was_digit = false
  for letter in narrowed(text).upper_ascii().chars {
    digit = unicode.digit_value(letter)
    if (digit is not none) != was_digit { spaced.add(" ") }
    was_digit = digit is not none
    if digit is some(value) {
      spaced.add("{value}")
    } else {
      spaced.push_char(if letter is 'A'..='Z' { letter } else { ' ' })
    }
  }

  unicode.words(spaced).map(group => "{group}")
}

// The letters that the id leaves out, such as "特願", since one clerk writes them and another
// doesn't.
pub fn Number.unread_letters(self) -> Text {
  var letters = ""
  for letter in narrowed(@written).upper_ascii().chars {
    if letter is not 'A'..='Z' and unicode.is_letter(letter) { letters.push_char(letter) }
  }

  unicode.lower(letters)
}

// Full-width letters count as plain ones, or numbers that differ only in those would be one filing.
fn narrowed(text: Str) -> Text {
  if text.size == text.char_count() { return text }
  var plain = ""
  for letter in text.chars {
    is_wide = letter is 'Ａ'..='Ｚ' | 'ａ'..='ｚ'
    if is_wide { plain.add(unicode.nfkc("{letter}")) } else { plain.push_char(letter) }
  }

  plain
}

// Two numbers that were read as one would link to nothing, and split their family.
pub fn looks_like_two_numbers(text: Str) -> Bool {
  has_second_country(text) or has_second_serial(text)
}

// Whether a second code and serial follow the first. "1234/DEL/2015" has only a year there.
fn has_second_country(text: Str) -> Bool {
  bytes = text.upper_ascii().into_bytes()
  tail = bytes[(bytes.find_where(it => it.is_digit()) else return false)..]

  // A single letter isn't a code. It may end the first number, as in "CN 201880015200.X".
  for at in 0..tail.size {
    if tail[at..] is ['A'..='Z', 'A'..='Z', ..] { return has_serial(tail[at..]) }
  }

  false
}

// In "US 17/204,118, 17/204,119", the second number leaves out its country.
fn has_second_serial(text: Str) -> Bool {
  text.split_text(", ").count(part => has_serial(part)) > 1
}

fn has_serial(bytes: [u8]) -> Bool { bytes.count(it => it.is_digit()) > 4 }
