// Compares a docket's numbers with each other, to find mistakes that no one row would show.
import ./filing { Filing }
import ./numbers { Number, full_id, groups_in }

// Says why the docket has to be refused, if it has. Four checks divide the work:
//
// 1. `clash`: two applications would be read as one, since their ids leave out what differs.
// 2. `doubtful_link`: one would be read as two, since a link with no row has more or less than its
//    number. This goes by no rule about what's extra, so giving the link a row overrules it.
// 3. `twins`: one would be read as two, since a known kind of slip sets its spellings apart. This
//    applies to rows too, and nothing overrules it.
// 4. `date_conflict`: two would be read as one, since one of their numbers was mistyped.
//
// A docket can fail several, even by one pair of numbers, and the clerk is told only of the first.
// So their order decides which refusal is seen.
pub fn first_mistake(rows: [Filing], row_numbers: [Int]) -> Text? {
  claim if result is none {
    every a in rows {
      every b in rows { a.id() != b.id() or a.filed == b.filed }
    }
  }

  if clash(rows) is some((first, second)) {
    return "“{first.written}” and “{second.written}” would be read as one number. "
      + "If they're two applications, add a Latin letter to one, such as U for a utility model."
  }

  if doubtful_link(rows) is some((link, other)) {
    return "The link “{link.written}” has no row, but looks like “{other.written}”. "
      + "Write a number the same way each time, with semicolons between links. "
      + "If it's another application, give it a row."
  }

  for slip in Slip.all {
    (first, second) = twins(rows, slip) else continue
    return "“{first.written}” and “{second.written}” differ only by {slip.words}. "
      + "Write a number the same way each time."
  }

  (at, later) = try date_conflict(rows)
  "“{rows[at].number.written}” was filed on {rows[at].filed} in row {row_numbers[at]}, "
    + "but on {rows[later].filed} in row {row_numbers[later]}. Check the number and date in each."
}

// Returns two numbers that share an id, though their other letters disagree. Reading those as one
// would lose a filing, or join two families.
fn clash(rows: [Filing]) -> (Number, Number)? {
  var fullest = Map<Text, Number>()
  for number in numbers_in(rows) {
    edit known = fullest.get_or_insert(number.id, number)
    (letters, known_letters) = (number.unread_letters(), known.unread_letters())
    if known_letters.contains(letters) { continue }
    if not letters.contains(known_letters) { return (known, number) }
    known = number
  }

  none
}

// Returns a link that has no row, and another number that it holds or is a part of. Those are very
// likely one application, and reading them as two would split its family.
fn doubtful_link(rows: [Filing]) -> (Number, Number)? {
  recorded = Map.of(rows, row => (row.number.id, row.number))
  links = rows.flat_map(row => row.earlier).filter(link => not recorded.has(link.id))
  unrecorded = Map.of(links, link => (link.id, link))
  for link in links {
    for id in ids_within(link) {
      if recorded.get(id) is some(other) { return (link, other) }
      if unrecorded.get(id) is some(other) { return (link, other) }
    }
  }

  for row in rows {
    for id in ids_within(row.number) {
      if unrecorded.get(id) is some(link) { return (link, row.number) }
    }
  }

  none
}

// The other ids that neighboring groups of a number make, with and without its country before them.
fn ids_within(number: Number) -> List<Text> {
  groups = groups_in(number.written)

  // The office in "PCT/JP2020/012345" is part of its prefix, since JP 2020-012345 is unrelated.
  first_digits = groups.find_where(group => group[0].is_digit()) else panic("a number has a digit")
  (prefix, prefix_size) = if number.id.starts_with("PCT") {
    (groups[..first_digits].join(""), first_digits)
  } else {
    (number.country, 1)
  }

  var ids = List<Text>()
  for start in prefix_size..groups.size {
    var part = ""
    for group in groups[start..] {
      part.add(group)
      ids.push("{prefix}{part}")
      ids.push(part)
    }
  }

  ids.map(id => full_id(id)).filter(id => id != number.id)
}

// What two spellings of one number may differ by. Each is tried in turn, since “EP 1234.5” and
// “EP 12345 A1” are only alike while the check digit stays.
table Slip    | words: Str                                 | has_check_digit: Bool | has_extras: Bool {
  check_digit | "a check digit"                            | true                  | false
  extras      | "a kind code or a note in brackets"        | false                 | true
  both        | "a check digit, and a kind code or a note" | true                  | true
}

// Returns two numbers, in rows or links, that differ only by such a slip. Reading those as two
// would count one filing twice, or split its family.
fn twins(rows: [Filing], slip: Slip) -> (Number, Number)? {
  var by_stem = Map<Text, Number>()
  for number in numbers_in(rows) {
    known = by_stem.get_or_insert(id_without(slip, number), number)
    if known.id != number.id { return (known, number) }
  }

  none
}

fn id_without(slip: Slip, number: Number) -> Text {
  // Most numbers have no slip, and reading each again would make a large docket slow to open.
  if not number.written.bytes.any(may_mark_slip) { return number.id }

  var groups =
    stopped_groups(if slip.has_extras { without_notes(number.written) } else { number.written })
  if slip.has_extras { drop_kind_code(edit groups) }
  if slip.has_check_digit { drop_check_digit(edit groups) }

  // If no digit is left, what was left out was the number itself.
  Number.parse(groups.map(it => it.text).join(" "))?.id else number.id
}

// A check digit needs a full stop, a note a bracket, and a kind code its letter. Each of those has
// a full-width form too, which isn't ASCII.
fn may_mark_slip(byte: u8) -> Bool { byte is '.' | '(' or is_kind_letter(byte) or byte > 127 }

// A run of letters or of digits, and whether a full stop parts it from the one before.
data Group { text: Text, follows_stop: Bool }

fn stopped_groups(written: Str) -> List<Group> {
  var groups = List<Group>()
  for piece in written.replace("．", ".").split('.') {
    for at, text in groups_in(piece) {
      groups.push(Group { text, follows_stop: at == 0 and not groups.is_empty() })
    }
  }

  groups
}

// A kind code is A or B and then one digit, as in “EP 3456789 B1”.
fn is_kind_letter(byte: u8) -> Bool { byte is 'A' | 'B' | 'a' | 'b' }

fn drop_kind_code(edit groups: List<Group>) {
  [.., letters, digit] = groups else return
  if digit.follows_stop or digit.text.bytes is not ['0'..='9'] { return }
  last = letters.text.size - 1
  if not is_kind_letter(letters.text[last]) { return }

  // The code's letter may run on from others, as in “CN 201880015200.XA1”, and those stay.
  kept = Group { ..letters, text: letters.text.first_bytes(last) }
  groups.truncate(groups.size - 2)
  if kept.text != "" { groups.push(kept) }
}

// A check digit stands alone after the last full stop, and X is the one for ten.
fn drop_check_digit(edit groups: List<Group>) {
  last = groups.last() else return
  if last.follows_stop and last.text.bytes is ['0'..='9' | 'X'] { _ = groups.pop() }
}

fn without_notes(written: Str) -> Text {
  var kept = "", depth = 0
  for letter in written.chars {
    if letter is '(' | '（' { depth += 1 }
    kept.push_char(if depth == 0 { letter } else { ' ' })
    if letter is ')' | '）' and depth > 0 { depth -= 1 }
  }

  kept
}

// Returns the positions of two rows that have one number, and were filed on different days. One
// number may be mistyped, and reading them as one filing would merge two inventions.
fn date_conflict(rows: [Filing]) -> (Int, Int)? {
  claim (result is none) == every a in rows {
    every b in rows { a.id() != b.id() or a.filed == b.filed }
  }

  var first_rows = Map<Text, Int>()
  for at, row in rows {
    invariant every id, seen in first_rows { 0 <= seen < at and rows[seen].id() == id }
    invariant every done in rows[..at] {
      first_rows.get(done.id()) is some(seen) and rows[seen].filed == done.filed
    }

    first = first_rows.get_or_insert(row.id(), at)
    if rows[first].filed != row.filed { return (first, at) }
  }

  none
}

fn numbers_in(rows: [Filing]) -> List<Number> { rows.flat_map(row => [row.number] + row.earlier) }
