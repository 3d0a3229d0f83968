// The records that are open, and what follows from them.
import json { Json }
import locale
import storage
import time { Date }
import ./client_list
import ./rules/countries { in_order }
import ./rules/docket { Unreadable, read_docket }
import ./rules/family { all_filings, clients_of, families_of }
import ./rules/filing { Filing }

// A docket of the clerk's own, as it was in its file. While there's none, the text is empty.
data OwnDocket { name: Text = "", text: Text = "" }
OwnDocket is Json

live own = storage.slot("docket", OwnDocket {})
live own_rows = rows_in(@own.value.text)
var calendar_day = local_day()

pub live is_sample = @own_rows is none
pub live has_lost_docket = @own.is_unreadable or (@is_sample and @own.value.text != "")
pub live source: Text = if @is_sample { "Made-up filings" } else { @own.value.name }
pub live today = if @is_sample { docket.sample_date } else { @calendar_day }

pub live rows = @own_rows else (rows_in(docket.sample) else panic("the sample is tested"))
pub live families = families_of(@rows)
pub live filings = all_filings(@families)
pub live country_codes = in_order(@filings.map(filing => filing.number.country))
pub live clients = clients_of(@filings)

// A page that's left open overnight has to count its deadlines from the new day.
task follow_calendar {
  run while not @is_sample

  loop {
    @calendar_day = local_day()
    await sleep(1m)
  }
}

// A docket that's refused leaves the open one as it was.
pub fn open(name: Str, text: Str) fails Unreadable {
  _ = read_docket(text)
  change_to(OwnDocket { name, text })
}

pub fn use_sample() { change_to(OwnDocket {}) }

// The client list sees both dockets. The old one is its last chance to learn the title of an older
// page's tick, and an inclusion that the new one lapses has to stay lapsed in the next.
fn change_to(next: OwnDocket) {
  client_list.catch_up()
  @own.set(next)
  client_list.catch_up()
}

fn rows_in(text: Str) -> List<Filing>? {
  read_docket(text) catch _ { return none }
}

fn local_day() -> Date { locale.local_date(Clock.now()) else time.date(Clock.now()) }
