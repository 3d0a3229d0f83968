import test_tabs { css, open_tab }
import ./rules/deadlines { Timing }
import ./rules/wording

with test_tabs

test "an address that leads nowhere offers a new search" {
  tab = open_tab(each("/nowhere", "/?ask=some.US.grant"))
  expect tab.count(css("table")) == 0
  tab.click("Start a new search")
  expect tab.count(css("#matches table")) == 1
}

test "a link with a damaged deadline choice doesn't run a wider search" {
  tab = open_tab("/?ask=some.US&due=next_3")
  expect tab.texts(css("h1")) == ["The search in this link can't be read."]
  tab.visit("/?ask=some.US")
  expect tab.texts(css("h1")) == ["Filed in the US"] and tab.value("Deadlines") == "whenever"
}

test "on each screen that searches, a link's deadline choice is run as written, or refused" {
  set_time_limit(120s)
  screen = each("/", "/families/US63986673")
  tab = open_tab(screen)
  for timing in Timing.all {
    tab.visit("{screen}?ask=&due={timing.name}")
    asked = tab.texts(css("h1 span, .findings strong")).join("")
    expect not tab.is_visible("The search in this link can't be read.")
    expect timing == :whenever or asked.ends_with(wording.timing_phrase(timing))

    cut_short = timing.name.first_bytes(timing.name.size - 1)
    for damaged in ["{cut_short}", "{timing.name}.", timing.name.upper_ascii()] {
      tab.visit("{screen}?ask=&due={damaged}")
      expect tab.texts(css("h1")) == ["The search in this link can't be read."]
    }
  }

  for damaged in ["", "%", "%FF", "1"] {
    tab.visit("{screen}?ask=&due={damaged}")
    expect tab.texts(css("h1")) == ["The search in this link can't be read."]
  }
}

test "on each screen that searches, a link's Gaps choice is run as written, or refused" {
  set_time_limit(180s)
  screen = each("/", "/families/US63986673")
  tab = open_tab("{screen}?ask=none.JP&gaps=closing_60")
  expect tab.has_text(css("main"), "A gap is closing in 60 days")

  // It's refused even where it would be ignored.
  for query in ["none.JP&gaps=ope", "none.JP&gaps=", "none.JP&gaps", "some.US&gaps=OPEN"] {
    tab.visit("{screen}?ask={query}")
    expect tab.texts(css("h1")) == ["The search in this link can't be read."]
  }
}

test "on each screen that searches, a link's switch is run as written, or refused" {
  set_time_limit(180s)
  screen = each("/", "/families/US63285517")
  tab = open_tab("/?ask=none.US")
  tab.click("Ignore spent applications")
  expect tab.address() == "/?ask=none.US&spent=ignored"
  tab.visit("{screen}?ask=none.US&spent=ignored")
  expect tab.has_text(css("main"), "gnoring spent applications")
  tab.visit("{screen}?ask=none.US")
  expect tab.has_text(css("main"), "Missing from the US")
    and not tab.has_text(css("main"), "gnoring")

  for damaged in ["spent=ignore", "spent=ignored.", "spent=IGNORED", "spent=", "spent"] {
    tab.visit("{screen}?ask=none.US&{damaged}")
    expect tab.texts(css("h1")) == ["The search in this link can't be read."]
  }
}

test "every screen fits a phone" {
  set_time_limit(120s)
  tab = open_tab("/")
  tab.resize(390, 800)
  expect not tab.is_visible("Add a condition")
  tab.click("Change the search")
  expect tab.is_visible("Add a condition")
  expect not tab.overflows_horizontally(css("html"))
  expect not tab.overflows_horizontally(css("#matches .coverage"))
  tab.click("Add all to the client list")
  for address in ["/families/US63986673", "/list", "/records"] {
    tab.visit(address)
    expect not tab.overflows_horizontally(css("html"))
  }
}

test "random use breaks nothing" {
  set_time_limit(180s)
  tab = open_tab(each("/", "/families/US63346876"))
  tab.run_random_steps(40)
}
