// Compares a docket's numbers with each other, to find mistakes that no one row would show.
import ./filing { Filing }
import ./numbers { Number, full_id, groups_in }

// Returns two numbers that share an id, though their other letters disagree. Reading those as one
// would lose a filing, or join two families.
pub fn clash(rows: [Filing]) -> (Number, Number)? {
  var fullest = Map<Text, Number>()
  for number in numbers_in(rows) {
    edit known = fullest.get_or_insert(number.id, number)
    (letters, known_letters) = (number.unread_letters(), known.unread_letters())
    if known_letters.contains(letters) { continue }
    if not letters.contains(known_letters) { return (known, number) }
    known = number
  }

  none
}

// What two spellings of one number may differ by. Each is tried in turn, since “EP 1234.5” and
// “EP 12345 A1” are only alike while the check digit stays.
pub table Slip | words: Str                                 | has_check_digit: Bool | has_extras: Bool {
  check_digit  | "a check digit"                            | true                  | false
  extras       | "a kind code or a note in brackets"        | false                 | true
  both         | "a check digit, and a kind code or a note" | true                  | true
}

// Returns two numbers, in rows or links, that differ only by such a slip. Reading those as two
// would count one filing twice, or split its family.
pub fn twins(rows: [Filing], slip: Slip) -> (Number, Number)? {
  var by_stem = Map<Text, Number>()
  for number in numbers_in(rows) {
    known = by_stem.get_or_insert(id_without(slip, number), number)
    if known.id != number.id { return (known, number) }
  }

  none
}

fn id_without(slip: Slip, number: Number) -> Text {
  // Most numbers have nothing to leave out.
  is_plain = number.written.bytes.all(it => it is '0'..='9' | 'C'..='Z' | ' ' | '/' | ',' | '-')
  if is_plain { return number.id }

  written = if slip.has_extras { without_notes(number.written) } else { number.written }
  pieces = written.replace("．", ".").split('.').list().map(piece => groups_in(piece).join(" "))
  var stem = pieces.filter(piece => piece != "").join(".")
  if slip.has_extras and stem.bytes is [.., 'A' | 'B', ' ', '0'..='9'] {
    stem.truncate(stem.size - "A 1".size)
    if stem.bytes is [.., ' ' | '.'] { stem.truncate(stem.size - 1) }
  }

  // A check digit stands alone after the last full stop, and X is the one for ten.
  if slip.has_check_digit and stem.bytes is [.., '.', '0'..='9' | 'X'] {
    stem.truncate(stem.size - ".1".size)
  }

  // If no digit is left, what was left out was the number itself.
  Number.parse(stem)?.id else number.id
}

fn without_notes(written: Str) -> Text {
  var kept = "", depth = 0
  for letter in written.chars {
    if letter is '(' | '（' { depth += 1 }
    kept.push_char(if depth == 0 { letter } else { ' ' })
    if letter is ')' | '）' and depth > 0 { depth -= 1 }
  }

  kept
}

fn numbers_in(rows: [Filing]) -> List<Number> { rows.flat_map(row => [row.number] + row.earlier) }

// Returns the positions of two rows that have one number, and were filed on different days. One
// number may be mistyped, and reading them as one filing would merge two inventions.
pub fn date_conflict(rows: [Filing]) -> (Int, Int)? {
  claim (result is none) == every a in rows {
    every b in rows { a.id() != b.id() or a.filed == b.filed }
  }

  var first_rows = Map<Text, Int>()
  for at, row in rows {
    invariant every id, seen in first_rows { 0 <= seen < at and rows[seen].id() == id }
    invariant every done in rows[..at] {
      first_rows.get(done.id()) is some(seen) and rows[seen].filed == done.filed
    }

    first = first_rows.get_or_insert(row.id(), at)
    if rows[first].filed != row.filed { return (first, at) }
  }

  none
}

// Returns a link that has no row, and another number that it holds or is a part of. Those are very
// likely one application, and reading them as two would split its family.
pub fn doubtful_link(rows: [Filing]) -> (Number, Number)? {
  recorded = Map.of(rows, row => (row.number.id, row.number))
  links = rows.flat_map(row => row.earlier).filter(link => not recorded.has(link.id))
  unrecorded = Map.of(links, link => (link.id, link))
  for link in links {
    for id in ids_within(link) {
      if recorded.get(id) is some(other) { return (link, other) }
      if unrecorded.get(id) is some(other) { return (link, other) }
    }
  }

  for row in rows {
    for id in ids_within(row.number) {
      if unrecorded.get(id) is some(link) { return (link, row.number) }
    }
  }

  none
}

// The other ids that neighboring groups of a number make, with and without its country before them.
fn ids_within(number: Number) -> List<Text> {
  groups = groups_in(number.written)

  // The office in "PCT/JP2020/012345" is part of its prefix, since JP 2020-012345 is unrelated.
  first_digits = groups.find_where(group => group[0].is_digit()) else panic("a number has a digit")
  (prefix, prefix_size) = if number.id.starts_with("PCT") {
    (groups[..first_digits].join(""), first_digits)
  } else {
    (number.country, 1)
  }

  var ids = List<Text>()
  for start in prefix_size..groups.size {
    var part = ""
    for group in groups[start..] {
      part.add(group)
      ids.push("{prefix}{part}")
      ids.push(part)
    }
  }

  ids.map(id => full_id(id)).filter(id => id != number.id)
}
