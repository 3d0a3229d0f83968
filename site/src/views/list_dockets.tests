// How the client list follows its families from one docket to the next.
import test_tabs { css }
import ./helpers { acmes_mast, acmes_sail, go_to_list, list_rows, open_docket, open_rows, reopen }

with test_tabs

const provisional = `"US 63/100,200",Sail,Acme,Provisional,expired,2024-01-10,,`
const european = `EP 25100200.1,Sail,Acme,,pending,2025-01-06,"US 63/100,200",Reply @ 2027-01-20`

const brills_keel = "US 15/1,Keel,Brill,,granted,2016-01-01,,Fee @ 2027-09-01"
const linked_sail = "US 17/1,Sail,Acme,,pending,2021-01-01,US 15/1,Reply @ 2027-09-01"

test "a family stays ticked, and can be removed, once an earlier filing is recorded" {
  set_time_limit(120s)
  later = "EP 1,Sail,Acme,,pending,2021-01-01,US 1,"
  tab = open_rows(later, "/?ask=")
  tab.click("List Sail")
  tab.visit("/records")
  open_docket(tab, "{later}\nUS 1,Sail,Acme,,granted,2020-01-01,,")
  tab.visit("/?ask=")
  expect tab.is_checked("List Sail")
  go_to_list(tab)
  tab.click("Remove Sail")
  expect tab.is_visible("Nothing is on the list yet")
}

test "a ticked family stays listed when its earliest filing is dropped or renumbered" {
  set_time_limit(120s)
  tab = list_rows("{provisional}\n{european}", title: "Sail")
  reopen(tab, [each(european, "{provisional}\n{european}".replace("100,200", "100,201"))])
  expect tab.texts(css("article h2")) == ["1. Sail"]
  expect tab.has_text(css(".dues"), "Reply for EP 25100200.1: Jan 20, 2027")
  tab.click("Finder")
  expect tab.is_checked("List Sail")
}

test "each part of a family that splits is listed, except where it was removed" {
  set_time_limit(120s)
  is_removed = each(false, true)
  tab = list_rows("{brills_keel}\n{linked_sail}", title: "Keel")
  expect tab.texts(css("[role=tab]")) == ["Acme (0)", "Brill (0)"]
  if is_removed {
    tab.click("Brill (0)")
    tab.click("Remove Keel")
  }

  reopen(tab, [brills_keel, acmes_sail])
  expect tab.texts(css("[role=tab]"))
    == if is_removed { ["Acme (1)"] } else { ["Acme (1)", "Brill (1)"] }
  expect tab.texts(css("article h2")) == ["1. Sail"] and tab.count(css("main aside")) == 0
  if is_removed { return }
  tab.click("Brill (1)")
  expect tab.texts(css("article h2")) == ["1. Keel"] and tab.count(css("main aside")) == 0
}

test "one part of a family that split is removed alone" {
  set_time_limit(120s)
  keel = brills_keel.replace("Brill", "Acme")
  tab = list_rows("{keel}\n{linked_sail}", title: "Keel")
  reopen(tab, [keel, acmes_sail])
  expect tab.texts(css("article h2")) == ["1. Keel", "2. Sail"]
  tab.click("Remove Keel")
  expect tab.texts(css("article h2")) == ["1. Sail"]
  tab.click("Undo")
  tab.click("Remove Sail")
  tab.reload()
  expect tab.texts(css("article h2")) == ["1. Keel"] and tab.count(css("main aside")) == 0
}

test "a removed part comes back inside the joined family, and is gone again at the next split" {
  set_time_limit(120s)
  keel = brills_keel.replace("Brill", "Acme")
  tab = list_rows("{keel}\n{linked_sail}", title: "Keel")
  reopen(tab, [keel, acmes_sail])
  tab.click("Remove Keel")
  reopen(tab, [keel, linked_sail])
  expect tab.texts(css("article :is(h2, .serial)")) == ["1. Keel", "US 15/1", "US 17/1"]
  reopen(tab, [keel, acmes_sail])
  expect tab.texts(css("article h2")) == ["1. Sail"] and tab.count(css("main aside")) == 0
}

test "a family with no filing left has a notice, until it's back or dismissed" {
  set_time_limit(120s)
  is_dismissed = each(false, true)
  tab = list_rows("{provisional}\n{european}", title: "Sail")
  reopen(tab, [acmes_mast])
  tab.reload()
  expect tab.texts(css(".lost .row :is(p, small)"))
    == ["Sail is no longer in the records.", "Last listed as US 63/100,200"]
  if is_dismissed { tab.click("Dismiss Sail") }
  expect tab.is_visible(css(".lost")) != is_dismissed
  reopen(tab, [provisional, european])
  expect tab.count(css(".lost")) == 0
  expect tab.texts(css("h1, article h2"))
    == if is_dismissed {
      ["Nothing is on the list yet"]
    } else {
      ["Patent families for Acme", "1. Sail"]
    }
}

test "the notice of a family that's gone is never printed, copied or downloaded" {
  set_time_limit(120s)
  tab = list_rows("{brills_keel}\n{acmes_mast}", title: "Keel")
  tab.click("Finder")
  tab.click("List Mast")
  reopen(tab, [acmes_mast])
  expect tab.is_visible("Keel is no longer in the records.")
  tab.click("Copy as text")
  tab.click("Download CSV")
  tab.set_printing(true)
  for said in [tab.screen(), tab.copied() else "", tab.downloads()[0].text()] {
    expect said.contains("Mast") and not said.contains("Keel") and not said.contains("US 15/1")
  }
}

test "a family that's sold to a client whose sheet it was removed from has a notice" {
  set_time_limit(120s)
  tab = list_rows("{brills_keel}\n{linked_sail}", title: "Keel")
  tab.click("Remove Keel")
  reopen(tab, [brills_keel.replace("Brill", "Acme"), linked_sail])
  expect tab.texts(css(".lost .row p"))
    == ["Keel now belongs only on sheets that you removed it from."]
}
