import test_tabs { BrowserTab, css, open_tab }

with test_tabs

fn tick(tab: BrowserTab, condition: Int, label: Str) {
  tab.click(css("#condition-{condition} :is(label, button)", text: label))
}

fn found(tab: BrowserTab) -> Text { tab.texts(css("#count strong")).join("") }

test "a search is built from nothing, and outlasts a reload" {
  set_time_limit(120s)
  tab = open_tab("/")
  tab.click("Clear all")
  tab.reload()
  expect tab.texts(css("#count")) == ["32 of 32 families, with 168 filings"]
  tab.click("Add a condition")
  expect found(tab) == "32 of 32 families" and tab.is_disabled("Add a condition")
  tick(tab, 1, "JP")
  expect found(tab) == "11 of 32 families"
  tick(tab, 1, "Granted")
  expect found(tab) == "6 of 32 families"
  tick(tab, 1, "All")
  expect found(tab) == "5 of 32 families"
  tick(tab, 1, "None")
  tab.reload()
  expect found(tab) == "26 of 32 families" and tab.texts(css("h1")) == ["Nothing granted in Japan"]
  tick(tab, 1, "Granted")
  expect found(tab) == "21 of 32 families"
}

test "removing the middle condition leaves the others as they were" {
  tab = open_tab("/")
  expect tab.texts(css(".reading small")) == ["19 families", "15 families", "21 families"]
  tab.click("Remove condition 2")
  expect tab.texts(css(".tick:has(:checked)")) == ["US", "Granted", "JP"]
  expect found(tab) == "13 of 32 families"
}

test "narrowing by deadline sets aside the families that have one missing" {
  tab = open_tab("/")
  tab.type("Deadlines", "Next 30 days")
  expect tab.texts(css("#matches .due small")) == ["(in 12 days)", "(in 19 days)", "(in 29 days)"]
  expect tab.texts(css("#unsure .title"))
    == ["Soft gripper for ripe stone fruit", "Vaccine carrier cooled by evaporation"]
  tab.type("Deadlines", "Next 180 days")
  expect found(tab) == "6 of 32 families" and tab.is_visible("(in 105 days)")
  expect tab.texts(css("#matches .danger")) == ["Another is overdue"]
  tab.type("Deadlines", "Missing")
  expect found(tab) == "4 of 32 families" and tab.count(css("#unsure")) == 0
}

test "a client's search counts only that client's families" {
  tab = open_tab("/")
  tab.type("Client", "Kiln & Coil")
  tab.reload()
  expect tab.texts(css("#count")) == ["1 of 6 families, with 4 filings"]
  expect tab.texts(css(".reading small")) == ["4 families", "4 families", "4 families"]
}

test "an example replaces the question, and keeps the client" {
  tab = open_tab("/?client=Halyard+Marine&due=next_30")
  tab.click("Nothing left alive")
  expect tab.texts(css("#matches .title")) == ["Wave-powered desalination buoy"]
}

test "every example finds something in the sample" {
  tab = open_tab("/")
  for label in tab.texts(css(".examples button")) {
    tab.click(label)
    expect tab.count(css("#matches .title")) > 0
      and tab.texts(css(".examples [aria-pressed=true]")) == [label]
  }
}

test "a link's country and client can be seen and undone, though the records have neither" {
  tab = open_tab("/?ask=some.BR&client=Nobody")
  expect tab.value("Client") == "Nobody"
  tab.type("Client", "All clients")
  tick(tab, 1, "BR")
  expect found(tab) == "32 of 32 families"
}

fn add_country(tab: BrowserTab, condition: Int, code: Str) {
  tab.type(css("#condition-{condition} form input"), code)
  tick(tab, condition, "Add")
}

test "a country where nothing was filed is added by its code, and a code that's none is refused" {
  tab = open_tab("/")
  tab.click("Clear all")
  tab.click("Add a condition")
  tick(tab, 1, "None")
  add_country(tab, 1, "BR")
  expect tab.texts(css("h1")) == ["Missing from Brazil"] and found(tab) == "32 of 32 families"
  expect tab.texts(css(".tick:has(:checked)")) == ["BR"]
    and tab.value("Another country's code") == ""

  address = tab.address()
  for code in ["EU", "B", "BRA", "GRANTED"] {
    add_country(tab, 1, code)
    expect tab.texts(css("form [role=alert]"))
      == ["“{code}” isn't a country's code. Type two letters, such as BR for Brazil."]
    expect tab.address() == address and tab.texts(css("h1")) == ["Missing from Brazil"]
  }

  tab.type("Another country's code", "A")
  expect tab.count(css("form [role=alert]")) == 0
}

test "a typed code goes to its own condition, once, however it's typed" {
  tab = open_tab("/?ask=some.US_none.JP")
  for code in [" br ", "uk", "JP"] { add_country(tab, 2, code) }
  expect tab.texts(css("h1 span")) == ["Filed in the US", "Missing from Brazil, the UK and Japan"]
}

test "the switch outlasts other changes to the search, but not an example or Clear all" {
  set_time_limit(120s)
  tab = open_tab("/")
  tab.click("Ignore spent applications")
  tab.click("Remove condition 2")
  tab.type("Deadlines", "Next 30 days")
  expect tab.is_checked("Ignore spent applications")
  tab.click(each("Due soon", "Clear all"))
  expect not tab.is_checked("Ignore spent applications")
}

test "a double click on a condition's × removes that condition alone" {
  tab = open_tab("/")
  tab.resize(1200, 800)
  tab.double_click("Remove condition 1")
  expect tab.texts(css("h1 span")) == ["Pending in Europe", "Missing from Japan"]
}
