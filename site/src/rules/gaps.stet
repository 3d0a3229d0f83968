// Whether a gap can still be filled, and by when. Every date here is one that the records give.
import json { Json }
import time { Date }
import ./countries { is_under_ep, is_under_pct }
import ./family { Family }
import ./filing { Country, Deadline, Filing }
import ./numbers { Number }

// These are in the order in which a sheet lists them.
pub table Outlook | label: Str {
  open            | "Open"
  check           | "Check"
  covered         | "May be covered"
  no_route        | "No route on record"
}

pub type Way = pct | priority

// A filing from which the client may still file in a country.
pub data Route { way: Way, number: Number, date: Date? }

// The day on which an open gap closes, and the filing that records it.
pub data Closing { number: Number, date: Date }

pub data Gap {
  country: Country,
  outlook: Outlook,
  // The family's filings in the country, which can only be spent ones that the search ignores.
  spent: List<Number>,
  // Only an open gap has this.
  closing: Closing?,
  // The rest are the reasons, including those that an earlier outlook outranks.
  european: List<Number>,
  routes: List<Route>,
  // Applications with no row, which are in the country or would reach it.
  unrecorded: List<Number>,
}

// A way to narrow a search by its gaps. No name begins another, so a link that's cut is refused.
pub table GapChoice | label: Str            | outlook: Outlook? | days: Int? {
  whichever         | "Any"                 | none              | none
  open              | "Open"                | :open             | none
  check             | "Check"               | :check            | none
  covered           | "May be covered"      | :covered          | none
  no_route          | "No route on record"  | :no_route         | none
  closing_30        | "Closing in 30 days"  | :open             | 30
  closing_60        | "Closing in 60 days"  | :open             | 60
  closing_90        | "Closing in 90 days"  | :open             | 90
  closing_180       | "Closing in 180 days" | :open             | 180
}

pub GapChoice is Json

// Any asks for no gap, so none meets it.
pub fn GapChoice.is_met_by(self, gap: Gap, today: Date) -> Bool {
  claim result == match self {
    :whichever => false
    :open => gap.outlook == :open
    :check => gap.outlook == :check
    :covered => gap.outlook == :covered
    :no_route => gap.outlook == :no_route
    :closing_30 => closes_within(gap, 30, today)
    :closing_60 => closes_within(gap, 60, today)
    :closing_90 => closes_within(gap, 90, today)
    :closing_180 => closes_within(gap, 180, today)
  }

  if @outlook != gap.outlook { return false }
  days = @days else return true
  gap.closing is some(closing) and 0 <= time.days_between(today, closing.date) <= days
}

spec fn closes_within(gap: Gap, days: Int, today: Date) -> Bool {
  gap.outlook == :open
    and gap.closing is some(closing)
    and 0 <= closing.date.day_number() - today.day_number() <= days
}

// A year, even one with a leap day in it.
const priority_days = 366

// A gap for each of the countries, in their order.
pub fn gaps_in(family: Family, places: [Country], today: Date) -> List<Gap> {
  claim every country: Country {
    result.count(gap => gap.country == country) == places.count_of(country)
  }

  claim every gap in result { gap == gap_in(family, gap.country, today) }

  places.map(country => gap_in(family, country, today))
}

// The outlook goes by the whole family, since even a spent application can have a priority right.
pub fn gap_in(family: Family, country: Str, today: Date) -> Gap {
  spec filings = family.filings
  spec is_covered = filings.any(it => is_european_cover(it, country))
    or family.unrecorded().any(it => it.country == country)
  spec is_open = result.routes.any(it => it.date is some(date) and date >= today)
  spec needs_check =
    result.routes.size > 0 or family.unrecorded().any(it => would_reach(it, country))

  // The reasons are all there, whatever the outlook, and none is made up.
  claim result.country == country and are_routes(result.routes, filings, country, today)
  claim result.european == filings.filter(it => is_european_cover(it, country)).map(it => it.number)
  claim result.unrecorded
    == family.unrecorded().filter(it => it.country == country or would_reach(it, country))

  claim result.spent == filings.filter(it => it.number.country == country).map(it => it.number)

  // The outlook is the first that applies.
  claim (result.outlook == :covered) == is_covered
  claim (result.outlook == :open) == (not is_covered and is_open)
  claim (result.outlook == :check) == (not is_covered and not is_open and needs_check)

  // An open gap, and no other, has a date, which is the earliest of its routes' that isn't past.
  claim (result.closing is not none) == (result.outlook == :open)
  claim if result.closing is some(closing) { is_next_closing(closing, result.routes, today) }

  // A client is never told that there's time, unless the records of a route there give that date.
  claim if result.closing is some(closing) {
    closing.date >= today and any filing in filings {
      filing.number == closing.number and any way: Way {
        is_route(filing, way, country, today) and is_route_date(closing.date, filing, way)
      }
    }
  }

  // Nor is a client told that there's no route while there is one, dated or not.
  claim every filing in filings {
    every way: Way {
      if is_route(filing, way, country, today) { result.outlook != :no_route }
    }
  }

  european = family.filings.filter(it => may_cover(it, country)).map(it => it.number)
  routes = routes_into(country, family.filings, today)
  unrecorded = family.unrecorded().filter(it => it.country == country or reaches(it, country))
  next = next_closing(routes, today)

  outlook: Outlook = if not european.is_empty() or unrecorded.any(it => it.country == country) {
    :covered
  } else if next is not none {
    :open
  } else if not routes.is_empty() or not unrecorded.is_empty() {
    :check
  } else {
    :no_route
  }

  closing = if outlook == :open { next } else { none }
  spent = family.filings.filter(it => it.country() == country).map(it => it.number)
  Gap { country, outlook, spent, closing, european, routes, unrecorded }
}

// Whether the filing is a route into the country, or a live European filing that reaches it.
pub fn may_fill(filing: Filing, country: Str, today: Date) -> Bool {
  claim result
    == (is_european_cover(filing, country)
      or any way: Way { is_route(filing, way, country, today) })

  may_cover(filing, country)
    or Way.pct.leads(filing, country, today)
    or Way.priority.leads(filing, country, today)
}

// Whether the number is that of a PCT or a European application, and its treaty has the country.
fn reaches(number: Number, country: Str) -> Bool {
  (number.country == "WO" and is_under_pct(country))
    or (number.country == "EP" and is_under_ep(country))
}

// Whether the filing is a pending PCT application that can still lead to the country.
pub fn may_yet_reach(filing: Filing, country: Str) -> Bool {
  filing.country() == "WO" and filing.status == :pending and is_under_pct(country)
}

// Whether the filing is a live European one that can take effect in the country.
pub fn may_cover(filing: Filing, country: Str) -> Bool {
  filing.country() == "EP" and filing.status.is_live and is_under_ep(country)
}

fn routes_into(country: Str, filings: [Filing], today: Date) -> List<Route> {
  claim are_routes(result, filings, country, today)

  var routes = List<Route>()
  for filing in filings {
    if Way.pct.leads(filing, country, today) { routes.push(Way.pct.route(filing)) }
    if Way.priority.leads(filing, country, today) { routes.push(Way.priority.route(filing)) }
  }

  routes
}

fn Way.leads(self, filing: Filing, country: Str, today: Date) -> Bool {
  claim result == is_route(filing, self, country, today)

  match self {
    :pct => may_yet_reach(filing, country)
    :priority => filing.deadlines.any(it => @is_dated_by(it)) or is_recent_first(filing, today)
  }
}

// Some dockets give a first filing's own number as its link.
fn is_recent_first(filing: Filing, today: Date) -> Bool {
  filing.earlier.all(number => number.id == filing.id())
    and time.days_between(filing.filed, today) <= priority_days
}

fn Way.is_dated_by(self, deadline: Deadline) -> Bool {
  action = deadline.action.lower_ascii()
  match self {
    :pct => action.contains("national phase") or action.contains("national stage")
    :priority => action.contains("priority year")
  }
}

fn Way.route(self, filing: Filing) -> Route {
  claim describes(result, filing, self)

  date = filing.deadlines.filter(it => @is_dated_by(it)).filter_map(it => it.due).min()
  Route { way: self, number: filing.number, date }
}

fn next_closing(routes: [Route], today: Date) -> Closing? {
  claim (result is not none) == routes.any(it => it.date is some(date) and date >= today)
  claim if result is some(closing) { is_next_closing(closing, routes, today) }

  var next: Closing? = none
  for route in routes {
    date = route.date else continue
    if date < today or (next is some(sooner) and sooner.date <= date) { continue }
    next = Closing { number: route.number, date }
  }

  next
}

// The rest says what the claims mean, in the words of README.md.
spec fn is_european_cover(filing: Filing, country: Str) -> Bool {
  filing.number.country == "EP" and filing.status is :granted | :pending and is_under_ep(country)
}

spec fn would_reach(number: Number, country: Str) -> Bool {
  if number.country == "WO" {
    is_under_pct(country)
  } else {
    number.country == "EP" and is_under_ep(country)
  }
}

spec fn is_route(filing: Filing, way: Way, country: Str, today: Date) -> Bool {
  match way {
    :pct => filing.number.country == "WO" and filing.status == :pending and is_under_pct(country)
    :priority => (any deadline in filing.deadlines { has_words(deadline, :priority) })
      or (today.day_number() - filing.filed.day_number() <= 366
        and every number in filing.earlier { number.id == filing.number.id })
  }
}

spec fn has_words(deadline: Deadline, way: Way) -> Bool {
  action = deadline.action.lower_ascii()
  (way == :pct and (action.contains("national phase") or action.contains("national stage")))
    or (way == :priority and action.contains("priority year"))
}

// Whether the date is the earliest that's recorded under the route's words.
spec fn is_route_date(date: Date, filing: Filing, way: Way) -> Bool {
  (any deadline in filing.deadlines { has_words(deadline, way) and deadline.due == date })
    and every deadline in filing.deadlines {
      if has_words(deadline, way) and deadline.due is some(other) { date <= other }
    }
}

spec fn describes(route: Route, filing: Filing, way: Way) -> Bool {
  route.way == way and route.number == filing.number and match route.date {
    some(date) => is_route_date(date, filing, way)
    none => every deadline in filing.deadlines {
      not has_words(deadline, way) or deadline.due is none
    }
  }
}

// Whether these are all the routes into the country, and no others.
spec fn are_routes(routes: [Route], filings: [Filing], country: Str, today: Date) -> Bool {
  (every route in routes {
    any filing in filings {
      is_route(filing, route.way, country, today) and describes(route, filing, route.way)
    }
  })
    and every filing in filings {
      every way: Way {
        if is_route(filing, way, country, today) {
          any route in routes { describes(route, filing, way) }
        }
      }
    }
}

spec fn is_next_closing(closing: Closing, routes: [Route], today: Date) -> Bool {
  closing.date >= today
    and (any route in routes {
      route.number == closing.number and route.date == closing.date
    })
    and every route in routes {
      if route.date is some(date) and date >= today { closing.date <= date }
    }
}
