// A search as it's written in the page's address.
import ./deadlines { Timing }
import ./gaps { GapChoice }
import ./question { Question }
import ./search { Search }

pub const opening_conditions = "some.US.granted_some.EP.pending_none.JP"

// A screen takes `due`, `gaps` and `spent` as text, since the router would swap a damaged one for
// the default.
pub fn read_link(ask: Str, due: Str, gaps: Str, spent: Str, client: Str) -> Search? {
  question = Question {
    conditions: ask,
    timing: try Timing.from_name(due),
    gaps: try GapChoice.from_name(gaps),
    ignores_spent: try read_switch(spent),
  }

  question.search(client: client)
}

pub fn write_switch(ignores_spent: Bool) -> Text {
  if ignores_spent { "ignored" } else { "counted" }
}

fn read_switch(word: Str) -> Bool? { [false, true].first_where(it => write_switch(it) == word) }
