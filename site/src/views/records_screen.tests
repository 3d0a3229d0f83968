import test_tabs { BrowserTab, css, open_tab, role, wait }
import time
import ./helpers { go_to_list, open_docket, open_rows }

with test_tabs

fn tally(tab: BrowserTab) -> Text { tab.texts(css(".stats dd")).join(" ") }

test "the records are tallied, and a filing's number leads to its family" {
  tab = open_tab("/records")
  expect tally(tab) == "171 168 32 7 2"
  tab.type(css("input[type=search]"), "us18631868")
  expect tab.count(css("tbody a")) == 1
  tab.click(css("tbody a"))
  expect tab.texts(css("h1")) == ["Sand battery with helical heat exchanger"]
}

test "a docket with a mistake changes nothing, and opens once it's mended" {
  tab = open_tab("/records")
  open_docket(tab, "US 1,Sail,Acme,,grnted,2020-01-01,,")
  expect tab.has_text(css("p.alert"), "mine.csv wasn't opened. Row 2: “grnted” isn't")
  expect tally(tab) == "171 168 32 7 2"
  open_docket(tab, "US 1,Sail,Acme,,granted,2020-01-01,,\nEP 2,Sail,Acme,,pending,2021-01-01,US 1,")
  expect tally(tab) == "2 2 1 2 0" and tab.count(css("p.alert")) == 0
  tab.visit("/")
  expect tab.texts(css("#count")) == ["1 of 1 family, with 2 filings"]
}

test "the sample's ticks are put aside while another docket is open" {
  tab = open_tab("/")
  tab.click("Add all to the client list")
  tab.click(role(:link, "Records"))
  open_docket(tab, "US 1,Sail,Acme,,granted,2020-01-01,,")
  expect tab.count(css("nav .badge")) == 0
  tab.click("Go back to the sample")
  expect tab.texts(css("nav .badge")) == ["7"]
}

test "a clerk's own deadline falls overdue while the page is open" {
  set_time_limit(120s)
  tab = open_rows("US 1,Sail,Acme,,granted,2020-01-01,,Fee @ {time.date(Clock.now())}", "/?ask=")
  expect tab.texts(css(".due small")) == ["(today)"]
  wait(24h)
  expect tab.texts(css(".due small")) == ["(1 day overdue)"]
}

test "a saved docket that can't be read isn't silently replaced by the sample" {
  tab = open_tab("/")
  tab.store(:local, "docket", each("garbage", `{"name":"a.csv","text":"x"}`))
  expect tab.has_text(css("p.alert"), "Your saved docket can't be read")
}

test "a docket of 5,000 filings is searched and listed" {
  set_time_limit(180s)
  var rows = ""
  for n in 0..1000 {
    details = "Invention {n},Client {n % 40},"
    rows.add("US {n},{details},granted,2020-01-01,,Fee @ 2030-01-01\n")
    for country in ["EP", "CN", "KR", if n % 4 == 0 { "JP" } else { "AU" }] {
      rows.add("{country} {n},{details},pending,2021-01-01,US {n},Reply @ 2029-01-01\n")
    }
  }

  tab = open_tab("/records")
  open_docket(tab, rows)
  expect tally(tab) == "5,000 5,000 1,000 0 0"
  tab.click(role(:link, "Finder"))
  expect tab.texts(css("#count strong")) == ["750 of 1,000 families"]
  tab.click("Add all to the client list")
  expect tab.texts(css("nav .badge")) == ["750"]
  go_to_list(tab)
  expect tab.count(css("article")) == 25
}

test "rows that may be one filing or two are refused, and the open docket stays as it was" {
  (rows, why) = each(
    (
      "EP 16735723.3,Sail,Acme,,pending,2021-01-01,,\nEP 16735723,Sail,Acme,,pending,2021-01-01,,",
      "“EP 16735723.3” and “EP 16735723” differ only by a check digit.",
    ),
    (
      "\"US 17/204,118\",Sail,Acme,,pending,2021-01-01,,\n\"US 17/204,118\",Keel,Acme,,pending,2023-05-05,,",
      "“US 17/204,118” was filed on 2021-01-01 in row 2, but on 2023-05-05 in row 3.",
    ),
  )
  tab = open_tab("/records")
  open_docket(tab, """
    "US 17/204,118",Sail,Acme,,pending,2021-01-01,,
    "US 17/204,118",Sail,Acme,,granted,2021-01-01,,
    """)
  open_docket(tab, rows)
  expect tab.has_text(css("p.alert"), why)
  tab.reload()
  expect tally(tab) == "2 1 1 1 0" and tab.texts(css("tbody .labeled")) == ["Granted"]
}

test "the guide says which words date a gap" {
  tab = open_tab("/records")
  tab.click("What the file needs")
  for words in ["“national phase”", "“national stage”", "“priority year”", "Only these words"] {
    expect tab.has_text(css("#route-words"), words)
  }
}

test "the guide says which filings are spent" {
  tab = open_tab("/records")
  tab.click("What the file needs")
  for words in ["expired", "links to it", "PCT", "begins with “provisional”", "No other Kind"] {
    expect tab.has_text(css("#spent-words"), words)
  }
}

test "a family of 1,500 filings in one chain is searched by its gaps" {
  set_time_limit(120s)
  rows = List.filled_by(1500, n => "EP {1000 + n},Sail,Acme,,pending,2020-01-01,EP {1001 + n},")
  tab = open_rows(rows.join("\n"), "/?ask=none.DE.FR.IT.JP&gaps=covered")
  expect tab.count(css("#matches .lit")) == 1500
}

// The numbers in the table, once this has been typed in its search box.
fn search_for(tab: BrowserTab, text: Str) -> List<Text> {
  tab.type(css("input[type=search]"), text)
  tab.texts(css("tbody tr > :first-child"))
}

test "a filing is found by its number's other form" {
  tab = open_tab("/records")
  expect search_for(tab, "PCT/US25/33564") == ["PCT/US2025/033564"]
  expect search_for(tab, "UK 2612365.3") == ["GB 2612365.3"]
}

test "a filing that's found by its number is listed beside the rows that have those words" {
  tab = open_rows(
    """
      GB 7,Sail,Acme,,expired,2020-01-03,,
      US 7,Keel,Duke,,expired,2020-01-02,,
      JP 7,Mast,Acme,,expired,2020-01-01,,
      """,
    "/records",
  )
  expect search_for(tab, "UK 7") == ["GB 7", "US 7"]
  expect tab.value(css("input[type=search]")) == "UK 7"
}

test "each spelling that a docket reads as a filing's number finds that filing, and no other" {
  set_time_limit(180s)
  numbers: List<Text> = [
    "PCT/US2019/026513", "PCT/GB99/01234", "UK 2612365.3", "JP 特願2024-77", "GB 5550001",
  ]
  tab = open_tab("/records")
  open_docket(tab, numbers.map(it => "{it},Sail,Acme,,expired,2020-01-01,,").join("\n"))
  respellings: List<(Text, Text)> = [
    ("2019/0", "19/"), ("99/", "1999/0"), ("UK", "GB"), ("GB ", "UK"), ("特願", ""),
    ("JP ", "JP 第"), ("/", " - "), (" ", "."), ("5", "５"), ("", "\u{a0}"),
  ]
  for number in numbers {
    for (from, to) in respellings {
      typed = if from == "" { "{to}{number}" } else { number.replace(from, to) }
      if typed == number { continue }
      linked = docket.read_docket(
        "Number,Title,Client,Kind,Status,Filed,Earlier,Deadlines\n{number},,,,expired,2020-01-01,{typed},"
      )[0]
      expect linked.earlier.map(it => it.id) == [linked.number.id]
      expect search_for(tab, typed.lower_ascii()) == [number]
    }
  }

  expect search_for(tab, "sail").size == numbers.size
}
