// Deadlines are only ever read from the records. Nothing here works one out from a filing date.
import json { Json }
import time { Date }
import ./filing { Filing }
import ./numbers { Number }

// A way to narrow a search by its deadlines.
pub table Timing | label: Str      | days: Int? {
  whenever       | "Any or none"   | none
  next_30        | "Next 30 days"  | 30
  next_60        | "Next 60 days"  | 60
  next_90        | "Next 90 days"  | 90
  next_180       | "Next 180 days" | 180
  overdue        | "Overdue"       | none
  missing        | "Missing"       | none
}

pub Timing is Json

// A deadline that has a date, and the filing that it belongs to.
pub data Due { number: Number, action: Text, date: Date }

pub fn lacks_deadline(filing: Filing) -> Bool {
  claim result
    == (filing.deadlines.any(it => it.due is none)
      or (filing.status is :granted | :pending and filing.deadlines.size == 0))

  // A live filing never passes unflagged without a recorded date.
  claim if filing.status is :granted | :pending and not result {
    filing.deadlines.any(it => it.due is not none)
  }

  if filing.deadlines.is_empty() { return filing.status.is_live }
  filing.deadlines.any(deadline => deadline.due is none)
}

// A window has both today and its last day in it.
pub fn Timing.has(self, date: Date, today: Date) -> Bool {
  spec ahead = date.day_number() - today.day_number()
  claim result == match self {
    :next_30 => 0 <= ahead <= 30
    :next_60 => 0 <= ahead <= 60
    :next_90 => 0 <= ahead <= 90
    :next_180 => 0 <= ahead <= 180
    :overdue => ahead < 0
    :whenever | :missing => false
  }

  days_left = time.days_between(today, date)
  if @days is some(days) { 0 <= days_left <= days } else { self == :overdue and days_left < 0 }
}

pub fn Timing.is_met_by(self, filing: Filing, today: Date) -> Bool {
  claim result == match self {
    :whenever => false
    :missing => lacks_deadline(filing)
    else => any deadline in filing.deadlines { deadline.due is some(date) and @has(date, today) }
  }

  if self == :missing { return lacks_deadline(filing) }
  filing.deadlines.any(deadline => deadline.due is some(date) and @has(date, today))
}

pub fn Timing.is_met(self, filings: [Filing], today: Date) -> Bool {
  claim result == match self {
    :whenever => true
    :missing => filings.any(lacks_deadline)
    else => any filing in filings {
      any deadline in filing.deadlines { deadline.due is some(date) and @has(date, today) }
    }
  }

  self == :whenever or filings.any(filing => @is_met_by(filing, today))
}

// The deadline to show for a family: the earliest that was asked for, or else the earliest of all.
pub fn Timing.first_due(self, filings: [Filing], today: Date) -> Due? {
  claim if result is some(due) { filings.any(filing => records(filing, due)) }
  claim (result is none) == filings.all(filing => filing.deadlines.all(it => it.due is none))

  // No recorded date is a better one to show.
  claim every filing in filings {
    every deadline in filing.deadlines {
      if deadline.due is some(date) {
        result is some(shown) and goes_before(self, shown.date, date, today)
      }
    }
  }

  dues = calendar(filings)
  dues.get(dues.find_where(due => @has(due.date, today)) else 0)
}

// A date that was asked for goes before one that wasn't. Otherwise the earlier does.
spec fn goes_before(timing: Timing, date: Date, other: Date, today: Date) -> Bool {
  is_asked = timing.has(date, today)
  if is_asked == timing.has(other, today) { date <= other } else { is_asked }
}

// Every dated deadline of these filings, the earliest first.
pub fn calendar(filings: [Filing]) -> List<Due> {
  claim every due in result { filings.any(filing => records(filing, due)) }
  claim every filing in filings {
    every deadline in filing.deadlines {
      if deadline.due is some(date) {
        result.has(Due { number: filing.number, action: deadline.action, date })
      }
    }
  }

  claim every i in 1..result.size { result[i - 1].date <= result[i].date }

  var dues = List<Due>()
  for filing in filings {
    for deadline in filing.deadlines {
      date = deadline.due else continue
      dues.push(Due { number: filing.number, action: deadline.action, date })
    }
  }

  dues.sort_by(due => due.date)
  dues
}

pub spec fn records(filing: Filing, due: Due) -> Bool {
  filing.number == due.number
    and filing.deadlines.any(it => it.action == due.action and it.due == due.date)
}
