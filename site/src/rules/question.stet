// What a search asks, in the form that's written down in a link and saved with a tick.
import ./condition { Condition, Quantifier }
import ./countries
import ./deadlines { Timing }
import ./filing { Status }
import ./gaps { GapChoice }
import ./search { Search }

// Two ticks are under one question exactly when these are equal. The client is no part of it.
pub data Question {
  // Such as "some.US.granted_none.JP". They stay as text, so that a saved tick still lists its
  // family if they can't be read.
  conditions: Text,
  timing: Timing,
  gaps: GapChoice = :whichever,
  ignores_spent: Bool = false,
}

// This leaves out what the search ignores: its blank conditions, and an idle Gaps choice.
pub fn Question.new(search: Search) -> Question {
  Question {
    conditions: write_conditions(search.asked()),
    timing: search.timing,
    gaps: search.asked_gaps(),
    ignores_spent: search.ignores_spent,
  }
}

// Returns none if the conditions can't be read.
pub fn Question.search(self, client: Str = "") -> Search? {
  Search {
    conditions: try read_conditions(@conditions),
    timing: @timing,
    gaps: @gaps,
    client,
    ignores_spent: @ignores_spent,
  }
}

pub fn write_conditions(conditions: [Condition]) -> Text {
  conditions.map(write_condition).join("_")
}

// Returns none if any part can't be read, since dropping a part would change the question.
pub fn read_conditions(text: Str) -> List<Condition>? {
  var conditions = List<Condition>()
  for part in text.split('_') {
    if not part.is_empty() { conditions.push(try read_condition(part)) }
  }

  conditions
}

fn write_condition(condition: Condition) -> Text {
  var text = condition.quantifier.label.lower_ascii()
  for country in condition.countries { text.add(".{country}") }
  for status in condition.statuses { text.add(".{status.name}") }
  text
}

fn read_condition(text: Str) -> Condition? {
  words = text.split('.').list()
  first = try words.first()
  var condition = Condition {
    quantifier: try Quantifier.all.first_where(it => it.label.lower_ascii() == first),
  }

  for word in words[1..] {
    if countries.from_code(word) is some(country) {
      condition = condition.with_country(country, true)
    } else {
      condition = condition.with_status(try Status.from_name(word), true)
    }
  }

  condition
}
