// Compares a docket's numbers with each other, to find mistakes that no one row would show.
import ./filing { Filing, Number, full_id, groups_in }

// Returns two numbers that share an id, though their other letters disagree. Reading those as one
// would lose a filing, or join two families.
pub fn clash(rows: [Filing]) -> (Number, Number)? {
  var fullest = Map<Text, Number>()
  for number in rows.flat_map(row => [row.number] + row.earlier) {
    edit known = fullest.get_or_insert(number.id, number)
    (letters, known_letters) = (number.unread_letters(), known.unread_letters())
    if known_letters.contains(letters) { continue }
    if not letters.contains(known_letters) { return (known, number) }
    known = number
  }

  none
}

// Returns the numbers of two rows that differ only by a check digit. Reading those as two would
// count one filing twice.
pub fn check_digit_twins(rows: [Filing]) -> (Number, Number)? {
  var by_stem = Map<Text, Number>()
  for row in rows {
    known = by_stem.get_or_insert(id_before_check_digit(row.number) else row.id(), row.number)
    if known.id != row.id() { return (known, row.number) }
  }

  none
}

// A check digit stands alone after the last full stop, and X is the one for ten.
fn id_before_check_digit(number: Number) -> Text? {
  written = number.written.replace("．", ".")
  (stem, ending) = written.cut_last('.')
  if groups_in(try ending).join("").bytes is not ['0'..='9' | 'X'] { return none }
  Number.parse(stem)?.id
}

// Returns the positions of two rows that have one number, and were filed on different days. One
// number may be mistyped, and reading them as one filing would merge two inventions.
pub fn date_conflict(rows: [Filing]) -> (Int, Int)? {
  claim (result is none) == every a in rows {
    every b in rows { a.id() != b.id() or a.filed == b.filed }
  }

  var first_rows = Map<Text, Int>()
  for at, row in rows {
    invariant every id, seen in first_rows { 0 <= seen < at and rows[seen].id() == id }
    invariant every done in rows[..at] {
      first_rows.get(done.id()) is some(seen) and rows[seen].filed == done.filed
    }

    first = first_rows.get_or_insert(row.id(), at)
    if rows[first].filed != row.filed { return (first, at) }
  }

  none
}

// Returns a link that has no row, and another number that it holds or is a part of. Those are very
// likely one application, and reading them as two would split its family.
pub fn doubtful_link(rows: [Filing]) -> (Number, Number)? {
  recorded = Map.of(rows, row => (row.number.id, row.number))
  links = rows.flat_map(row => row.earlier).filter(link => not recorded.has(link.id))
  unrecorded = Map.of(links, link => (link.id, link))
  for link in links {
    for id in ids_within(link) {
      if recorded.get(id) is some(other) { return (link, other) }
      if unrecorded.get(id) is some(other) { return (link, other) }
    }
  }

  for row in rows {
    for id in ids_within(row.number) {
      if unrecorded.get(id) is some(link) { return (link, row.number) }
    }
  }

  none
}

// The other ids that neighboring groups of a number make, with and without its country before them.
fn ids_within(number: Number) -> List<Text> {
  groups = groups_in(number.written)

  // The office in "PCT/JP2020/012345" is part of its prefix, since JP 2020-012345 is unrelated.
  first_digits = groups.find_where(group => group[0].is_digit()) else panic("a number has a digit")
  (prefix, prefix_size) = if number.id.starts_with("PCT") {
    (groups[..first_digits].join(""), first_digits)
  } else {
    (number.country, 1)
  }

  var ids = List<Text>()
  for start in prefix_size..groups.size {
    var part = ""
    for group in groups[start..] {
      part.add(group)
      ids.push("{prefix}{part}")
      ids.push(part)
    }
  }

  ids.map(id => full_id(id)).filter(id => id != number.id)
}
