// Steps that several screens' tests share.
import test_tabs { BrowserTab, css, open_tab }
import time

// The tab has to be on the records screen.
pub fn open_docket(tab: BrowserTab, rows: Str) {
  text = "Number,Title,Client,Kind,Status,Filed,Earlier,Deadlines\n{rows}"
  tab.add_file("mine.csv", "text/csv", text.bytes)
  tab.type(css("input[type=file]"), "mine.csv")
}

// Opens a docket in a new tab, and then the address.
pub fn open_rows(rows: Str, address: Str) -> BrowserTab {
  tab = open_tab("/records")
  open_docket(tab, rows)
  tab.visit(address)
  tab
}

pub fn go_to_list(tab: BrowserTab) { tab.click(css(`nav a[href^="/list"]`)) }

// Opens a docket, ticks the family with that title or else every match, and shows the client list.
pub fn list_rows(rows: Str, title: Str? = none, ask: Str = "none.JP") -> BrowserTab {
  tab = open_rows(rows, "/?ask={ask}")
  tab.click(if title is some(one) { "List {one}" } else { "Add all to the client list" })
  go_to_list(tab)
  tab
}

// Opens another docket, and comes back to the client list.
pub fn reopen(tab: BrowserTab, rows: [Str]) {
  tab.click(css(`nav a[href^="/records"]`))
  open_docket(tab, rows.join("\n"))
  go_to_list(tab)
}

pub fn in_days(days: Int) -> Text { "{time.date(Clock.now() + 24h * days)}" }

// Sail has an overdue, a coming and an undated deadline, Keel a sooner one, and Mast none at all.
pub fn open_mixed_deadlines(address: Str) -> BrowserTab {
  open_rows(
    """
      US 1,Sail,Acme,,granted,2020-01-01,,Fee @ {in_days(-5)}; Tax @ {in_days(20)}
      EP 1,Sail,Brill,,pending,2020-06-01,us-1,Fee @ {in_days(99)}; Reply
      US 2,Keel,Acme,,granted,2021-01-01,,Fee @ {in_days(10)}
      US 3,Mast,Cole,,granted,2022-01-01,,
      """,
    address,
  )
}

// Sail's priority year ends in the given number of days, and its national phase is due in 500.
pub fn two_routes(priority: Int) -> Text {
  """
    GB 1,Sail,Acme,,pending,{in_days(-730)},,Priority year ends @ {in_days(priority)}
    PCT 1,Sail,Acme,,pending,{in_days(-730)},GB 1,Enter national phase @ {in_days(500)}
    """
}

// Rows that several tests of the client list share. Brill's filing links to Acme's Sail.
pub const acmes_sail = "US 17/1,Sail,Acme,,pending,2021-01-01,,"
pub const brills_first = "DE 1,Sail,Brill,,pending,2022-01-01,US 17/1,"
pub const acmes_mast = "US 3,Mast,Acme,,granted,2022-01-01,,"

// Brill's Oar links to Acme's Sail, as it might by mistake.
pub const shared_docket = """
  "US 17/204,118",Sail,Acme,,pending,2020-01-01,,
  "US 17/300,001",Keel,Acme,,pending,2020-01-01,,
  JP 2026-100200,Oar,Brill,,pending,2020-01-01,"US 17/204,118",
  """
