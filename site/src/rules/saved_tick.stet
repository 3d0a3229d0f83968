// A tick as it's written in the browser's storage, by this page or an older one.
import json { Json }
import ./deadlines { Timing }
import ./gaps { GapChoice }
import ./numbers { full_id }
import ./question { Question }
import ./ticks { Choice, FamilyName, Tick }

// An older page may have left out any field that has a default. The question's parts are spelled
// out, since a long list takes twice as long to read with a `format.Flat<Question>`.
pub data SavedTick {
  filing: Text,
  filings: Set<Text> = Set(),
  last_seen: FamilyName? = none,
  conditions: Text,
  timing: Timing,
  gaps: GapChoice = :whichever,
  ignores_spent: Bool = false,
  choices: Map<Text, Choice> = Map(),
}

pub SavedTick is Json

pub fn SavedTick.new(take tick: Tick) -> SavedTick {
  // Saving loses no part of a tick, or of its question.
  claim if not tick.filings.is_empty() { identical(result.into_tick(), tick) }

  Tick { origin, filings, last_seen, question, choices } = take tick
  Question { conditions, timing, gaps, ignores_spent } = take question
  SavedTick { filing: origin, filings, last_seen, conditions, timing, gaps, ignores_spent, choices }
}

pub fn SavedTick.into_tick(take self) -> Tick {
  SavedTick { filing, filings, last_seen, conditions, timing, gaps, ignores_spent, choices } =
    take self
  Tick {
    // An older page saved only the one filing, and maybe in a PCT number's short form.
    filings: if filings.is_empty() { Set.of([full_id(filing)]) } else { filings },
    origin: filing,
    last_seen,
    question: Question { conditions, timing, gaps, ignores_spent },
    choices,
  }
}
