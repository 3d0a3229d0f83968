import ./family { families_of }
import ./filing { Status }
import ./gaps { GapChoice }
import ./helpers { due, provisional, row, search_of, today }

fn explained(conditions: Str, timing: Timing = :whenever) -> Text {
  families = families_of([
    row("PCT 1", earlier: ["FR 7"]),
    row("US 1", status: :granted, earlier: ["PCT 1"], deadlines: [due("2027-01-09")]),
    row("US 2", status: :refused, earlier: ["US 1"]),
    row("EP 1", status: :granted, earlier: ["PCT 1"]),
  ])
  search = search_of(conditions, timing: timing)
  finding = findings_for(families[0], search, today)[0]
  "{finding.is_met}: {(finding.evidence + finding.cautions).join(" | ")}"
}

test "a finding names the filings that settle it" {
  expect explained("some.US.granted") == "true: US 1 (granted)"
  expect explained("some.EP.JP.pending") == "false: EP 1 (granted) | No filing on record in Japan"
  expect explained("all.EP.granted") == "true: EP 1 (granted)"
  expect explained("all.US.granted") == "false: US 2 (refused)"
  expect explained("all.EP.JP.granted") == "false: No filing on record in Japan"
  expect explained("none.US.JP.refused") == "false: US 2 (refused)"
  expect explained("", timing: :next_30) == "true: US 1"
  expect explained("", timing: :overdue) == "false: Not according to the records"
}

test "a gap comes with a caution where another application may fill it" {
  expect explained("none.JP")
    == "true: No filing on record in Japan | PCT 1 is pending, and may yet reach Japan."
  expect explained("none.FR")
    .ends_with("EP 1 may cover France. | FR 7 is linked to, but isn't in the records.")
}

test "a European patent may cover Austria, though the page has no name for it" {
  expect explained("none.AT").ends_with("EP 1 may cover AT.")
}

test "a client isn't told that a PCT application may reach Taiwan" {
  expect explained("none.TW") == "true: No filing on record in TW"
}

const european_union =
  "AT BE BG HR CY CZ DK EE FI FR DE GR HU IE IT LV LT LU MT NL PL PT RO SK SI ES SE"

test "both a European and a PCT application may fill a gap in the EU or next to it" {
  for code in "{european_union} CH GB IS NO RS TR".split(' ') {
    said = explained("none.{code}")
    expect said.contains("EP 1 may cover") and said.contains("PCT 1 is pending")
  }
}

test "a caution names only the countries that its application can reach" {
  (code, is_pct) = each(("AR", false), ("TW", false), ("RU", true), ("SG", true), ("ZA", true))
  said = explained("none.DE.{code}")
  expect said.contains("EP 1 may cover Germany.")
  expect said.contains("may yet reach Germany{if is_pct { " and {code}" } else { "" }}.")
}

test "a None that's met has a caution exactly when a live EP or a pending PCT filing may fill it" {
  status = each(Status.granted, Status.pending, Status.expired, Status.abandoned, Status.refused)
  conditions = each("none.DE", "none.DE.granted", "none.DE.granted.pending", "none.DE.refused")
  search = search_of(conditions)
  families = families_of([row("EP 1", status: status), row("PCT 1", status: status)])
  cautions = families.map(it => findings_for(it, search, today)[0].cautions.join(" "))
  expect cautions[0] == if status is :granted | :pending { "EP 1 may cover Germany." } else { "" }
  expect cautions[1]
    == if status == :pending { "PCT 1 is pending, and may yet reach Germany." } else { "" }
}

test "the Gaps choice's finding names the countries that meet it, or may, or don't" {
  (conditions, gaps, said) = each(
    ("none.JP.TW.DE", GapChoice.check, "A gap needs a check true: In Germany and Japan"),
    ("none.JP.TW", GapChoice.open, "A gap is open false: Can't be ruled out in Japan"),
    (
      "none.JP.TW",
      GapChoice.covered,
      "A gap may be covered false: Not in Japan or TW, according to the records",
    ),
    ("none.granted", GapChoice.open, ""),
  )
  search = search_of(conditions, gaps: gaps)
  found = findings_for(families_of([row("PCT 1")])[0], search, today)
  expect found[1..].map(it => "{it.asked} {it.is_met}: {it.evidence.join("")}").join("") == said
}

// The family's one filing in the US is spent, and so is one of its two in Australia.
fn ignoring_spent(
  conditions: Str,
  timing: Timing = :whenever,
  gaps: GapChoice = :whichever,
) -> List<Finding> {
  families = families_of([
    provisional("US 1"),
    provisional("AU 1"),
    row("AU 2", status: :granted, earlier: ["US 1", "AU 1"]),
  ])
  search = search_of(conditions, timing: timing, gaps: gaps, ignores_spent: true)
  findings_for(families[0], search, today)
}

test "a country with a spent application is never said to have no filing on record" {
  (conditions, said) = each(
    ("none.US", "true: US 1 (spent, so ignored)"),
    ("none.US.JP", "true: US 1 (spent, so ignored) | No filing on record in Japan"),
    ("none.US.granted", "true: US 1 (spent, so ignored)"),
    ("some.US", "false: US 1 (spent, so ignored)"),
    ("all.US.JP.granted", "false: US 1 (spent, so ignored) | No filing on record in Japan"),
    ("all.AU.granted", "true: AU 2 (granted) | AU 1 (spent, so ignored)"),
    ("some.expired", "false: AU 2 (granted) | US 1 (spent, so ignored) | AU 1 (spent, so ignored)"),
    ("none.JP", "true: No filing on record in Japan"),
  )
  finding = ignoring_spent(conditions)[0]
  expect "{finding.is_met}: {finding.evidence.join(" | ")}" == said
}

test "each answer that ignores spent applications says so, and one about deadlines doesn't" {
  expect ignoring_spent("none.US_some.AU", timing: :missing, gaps: :no_route).map(it => it.asked)
    == [
      "Missing from the US (ignoring spent applications)",
      "Filed in Australia (ignoring spent applications)",
      "A deadline is missing",
      "A gap has no route on record (ignoring spent applications)",
    ]
}
