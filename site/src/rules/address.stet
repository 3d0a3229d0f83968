// Conditions as they're written in the page's address, such as "some.US.granted_none.JP".
import ./condition { Condition, Quantifier }
import ./countries
import ./deadlines { Timing }
import ./filing { Status }
import ./gaps { GapChoice }
import ./search { Search }

pub const opening_question = "some.US.granted_some.EP.pending_none.JP"

// The switch's two settings, as a link spells them.
pub type Spent = counted | ignored

pub fn write_spent(search: Search) -> Text {
  if search.ignores_spent { Spent.ignored.name } else { Spent.counted.name }
}

// A screen takes `due`, `gaps` and `spent` as text, since the router would swap a damaged one for
// the default.
pub fn read_link(ask: Str, due: Str, gaps: Str, spent: Str, client: Str) -> Search? {
  (timing, choice) = (try Timing.from_name(due), try GapChoice.from_name(gaps))
  setting = try Spent.from_name(spent)
  read_search(ask, timing, client, gaps: choice, ignores_spent: setting == :ignored)
}

pub fn read_search(
  conditions: Str,
  timing: Timing,
  client: Str,
  gaps: GapChoice = :whichever,
  ignores_spent: Bool = false,
) -> Search? {
  Search { conditions: try read_conditions(conditions), timing, gaps, client, ignores_spent }
}

pub fn write_conditions(conditions: [Condition]) -> Text {
  conditions.map(write_condition).join("_")
}

// Returns none if any part can't be read, since dropping a part would change the question.
pub fn read_conditions(text: Str) -> List<Condition>? {
  var conditions = List<Condition>()
  for part in text.split('_') {
    if not part.is_empty() { conditions.push(try read_condition(part)) }
  }

  conditions
}

fn write_condition(condition: Condition) -> Text {
  var text = condition.quantifier.label.lower_ascii()
  for country in condition.countries { text.add(".{country}") }
  for status in condition.statuses { text.add(".{status.name}") }
  text
}

fn read_condition(text: Str) -> Condition? {
  words = text.split('.').list()
  first = try words.first()
  var condition = Condition {
    quantifier: try Quantifier.all.first_where(it => it.label.lower_ascii() == first),
  }

  for word in words[1..] {
    if countries.from_code(word) is some(country) {
      condition = condition.with_country(country, true)
    } else {
      condition = condition.with_status(try Status.from_name(word), true)
    }
  }

  condition
}
