// Whether a gap can still be filled, and by when. Every date here is one that the records give.
import json { Json }
import time { Date }
import ./countries { is_under_ep, is_under_pct }
import ./family { Family }
import ./filing { Country, Deadline, Filing, Number }

// These are in the order in which a sheet lists them.
pub table Outlook | label: Str {
  open            | "Open"
  check           | "Check"
  covered         | "May be covered"
  no_route        | "No route on record"
}

pub type Way = pct | priority

// A filing from which the client may still file in a country.
pub data Route { way: Way, number: Number, date: Date? }

// The day on which an open gap closes, and the filing that records it.
pub data Closing { number: Number, date: Date }

pub data Gap {
  country: Country,
  outlook: Outlook,
  // Only an open gap has this.
  closing: Closing?,
  // The rest are the reasons, including those that an earlier outlook outranks.
  european: List<Number>,
  routes: List<Route>,
  // Applications with no row, which are in the country or would reach it.
  unrecorded: List<Number>,
}

// A way to narrow a search by its gaps. No name begins another, so a link that's cut is refused.
pub table GapChoice | label: Str            | outlook: Outlook? | days: Int? {
  whichever         | "Any"                 | none              | none
  open              | "Open"                | :open             | none
  check             | "Check"               | :check            | none
  covered           | "May be covered"      | :covered          | none
  no_route          | "No route on record"  | :no_route         | none
  closing_30        | "Closing in 30 days"  | :open             | 30
  closing_60        | "Closing in 60 days"  | :open             | 60
  closing_90        | "Closing in 90 days"  | :open             | 90
  closing_180       | "Closing in 180 days" | :open             | 180
}

pub GapChoice is Json

// Any asks for no gap, so none meets it.
pub fn GapChoice.is_met_by(self, gap: Gap, today: Date) -> Bool {
  if @outlook != gap.outlook { return false }
  days = @days else return true
  gap.closing is some(closing) and 0 <= time.days_between(today, closing.date) <= days
}

// A year, even one with a leap day in it.
const priority_days = 366

pub fn gap_in(family: Family, country: Str, today: Date) -> Gap {
  european = family.filings.filter(it => may_cover(it, country)).map(it => it.number)
  routes = routes_into(country, family.filings, today)
  unrecorded = family.unrecorded().filter(it => it.country == country or reaches(it, country))
  next = next_closing(routes, today)

  outlook: Outlook = if not european.is_empty() or unrecorded.any(it => it.country == country) {
    :covered
  } else if next is not none {
    :open
  } else if not routes.is_empty() or not unrecorded.is_empty() {
    :check
  } else {
    :no_route
  }

  closing = if outlook == :open { next } else { none }
  Gap { country, outlook, closing, european, routes, unrecorded }
}

// Whether the filing is a route into the country, or a live European filing that reaches it.
pub fn may_fill(filing: Filing, country: Str, today: Date) -> Bool {
  may_cover(filing, country)
    or Way.pct.leads(filing, country, today)
    or Way.priority.leads(filing, country, today)
}

// Whether the number is that of a PCT or a European application, and its treaty has the country.
fn reaches(number: Number, country: Str) -> Bool {
  (number.country == "WO" and is_under_pct(country))
    or (number.country == "EP" and is_under_ep(country))
}

fn may_cover(filing: Filing, country: Str) -> Bool {
  filing.country() == "EP" and filing.status.is_live and is_under_ep(country)
}

fn routes_into(country: Str, filings: [Filing], today: Date) -> List<Route> {
  var routes = List<Route>()
  for filing in filings {
    if Way.pct.leads(filing, country, today) { routes.push(Way.pct.route(filing)) }
    if Way.priority.leads(filing, country, today) { routes.push(Way.priority.route(filing)) }
  }

  routes
}

fn Way.leads(self, filing: Filing, country: Str, today: Date) -> Bool {
  match self {
    :pct => filing.country() == "WO" and filing.status == :pending and is_under_pct(country)
    :priority => filing.deadlines.any(it => @is_dated_by(it)) or is_recent_first(filing, today)
  }
}

// Some dockets give a first filing's own number as its link.
fn is_recent_first(filing: Filing, today: Date) -> Bool {
  filing.earlier.all(number => number.id == filing.id())
    and time.days_between(filing.filed, today) <= priority_days
}

fn Way.is_dated_by(self, deadline: Deadline) -> Bool {
  action = deadline.action.lower_ascii()
  match self {
    :pct => action.contains("national phase") or action.contains("national stage")
    :priority => action.contains("priority year")
  }
}

fn Way.route(self, filing: Filing) -> Route {
  date = filing.deadlines.filter(it => @is_dated_by(it)).filter_map(it => it.due).min()
  Route { way: self, number: filing.number, date }
}

fn next_closing(routes: [Route], today: Date) -> Closing? {
  var next: Closing? = none
  for route in routes {
    date = route.date else continue
    if date < today or (next is some(sooner) and sooner.date <= date) { continue }
    next = Closing { number: route.number, date }
  }

  next
}
