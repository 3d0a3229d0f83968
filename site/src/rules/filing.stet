// A patent filing, as a docket records it.
import time { Date }
import ./numbers { Number }

// A live filing still has work or fees ahead of it, so it ought to have a deadline.
pub table Status | label: Str  | is_live: Bool {
  granted        | "Granted"   | true
  pending        | "Pending"   | true
  expired        | "Expired"   | false
  abandoned      | "Abandoned" | false
  refused        | "Refused"   | false
}

// An office's two-letter code, such as "JP". "EP" and "WO" count as countries here.
pub type Country = Text

// `due` is none where the record names an action and gives no date.
pub data Deadline { action: Text, due: Date? }

pub data Filing {
  number: Number,
  title: Text,
  client: Text,
  kind: Text,
  status: Status,
  filed: Date,
  // The earlier applications that this one links to. They needn't be in the records.
  earlier: List<Number>,
  deadlines: List<Deadline>,
}

pub fn Filing.id(self) -> Str { @number.id }

pub fn Filing.country(self) -> Str { @number.country }
