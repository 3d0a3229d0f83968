// Says how a family answers each part of a search, and by which filings.
import time { Date }
import ./condition { Condition }
import ./deadlines { Timing }
import ./family { Family }
import ./filing { Country, Filing }
import ./gaps { may_cover, may_yet_reach }
import ./search { Search, ignores }
import ./wording { places }

pub data Finding { asked: Text, is_met: Bool, evidence: List<Text>, cautions: List<Text> = [] }

pub fn findings_for(family: Family, search: Search, today: Date) -> List<Finding> {
  spec asked = search.conditions.filter(condition => not condition.is_blank())

  // Each part of the search gets a finding, and the verdict is the finder's own.
  claim result.size
    == asked.size + Int(search.timing != :whenever) + Int(search.asked_gaps() != :whichever)
  claim every at in 0..asked.size {
    result[at].is_met == asked[at].is_met(search.counted(family))
  }

  // A condition's finding names, as spent, each application that it ignores in its countries.
  claim every at in 0..asked.size {
    every filing in family.filings {
      if ignores(search, filing, family) and asked[at].covers(filing) {
        result[at].evidence.has(cite_spent(filing))
      }
    }
  }

  claim if search.timing != :whenever {
    result[asked.size].is_met == search.timing.is_met(family.filings, today)
  }

  claim if search.asked_gaps() != :whichever {
    result[result.size - 1].is_met == (search.gaps_verdict(family, today) == :met)
  }

  var found = search.asked().map(condition => condition_finding(condition, family, search))
  if search.timing != :whenever {
    found.push(timing_finding(search.timing, family.filings, today))
  }

  if search.asked_gaps() != :whichever { found.push(gaps_finding(search, family, today)) }
  found
}

fn condition_finding(condition: Condition, family: Family, search: Search) -> Finding {
  is_met = condition.is_met(search.counted(family))
  is_gap = is_met and condition.quantifier == :none_of
  Finding {
    asked: wording.qualified(wording.condition_phrase(condition), search),
    is_met,
    evidence: evidence_for(condition, family, search),
    cautions: if is_gap { cautions_for(condition, family) } else { [] },
  }
}

// The filings that settle the condition either way, the spent ones that it ignores, and the empty
// countries where those matter.
fn evidence_for(condition: Condition, family: Family, search: Search) -> List<Text> {
  // A client is never told that a country has no filing on record when it has one, spent or not.
  claim before nothing_on_record(empty) {
    every filing in family.filings { not empty.has(filing.number.country) }
  }

  counted = search.counted(family)
  spent = search.ignored(family).filter(it => condition.covers(it)).map(cite_spent)
  fitting = condition.fitting(counted)
  falls_short = condition.quantifier == :all_of and not condition.is_met(counted)
  if not fitting.is_empty() and not falls_short { return fitting.map(cite) + spent }

  var evidence = condition.exceptions(counted).map(cite) + spent
  unfiled = condition.unfiled(family.filings)
  if not unfiled.is_empty() { evidence.push(nothing_on_record(unfiled)) }
  evidence
}

fn nothing_on_record(empty: [Country]) -> Text { "No filing on record in {places(empty, "or")}" }

fn cite_spent(filing: Filing) -> Text { "{filing.number.written} (spent, so ignored)" }

fn cite(filing: Filing) -> Text { "{filing.number.written} ({filing.status.name})" }

// A gap in the records may not be a gap in the client's protection.
fn cautions_for(gap: Condition, family: Family) -> List<Text> {
  var cautions = family.filings.filter_map(filing => wider_reach(filing, gap))
  for number in family.unrecorded() {
    if gap.countries.has(number.country) {
      cautions.push("{number.written} is linked to, but isn't in the records.")
    }
  }

  cautions
}

fn wider_reach(filing: Filing, gap: Condition) -> Text? {
  number = filing.number.written
  reached = gap.countries.filter(country => may_yet_reach(filing, country))
  if not reached.is_empty() {
    return "{number} is pending, and may yet reach {places(reached, "and")}."
  }

  covered = gap.countries.filter(country => may_cover(filing, country))
  if covered.is_empty() { none } else { "{number} may cover {places(covered, "and")}." }
}

fn timing_finding(timing: Timing, filings: [Filing], today: Date) -> Finding {
  numbers = filings.filter(it => timing.is_met_by(it, today)).map(it => it.number.written)
  Finding {
    asked: wording.timing_phrase(timing),
    is_met: timing.is_met(filings, today),
    evidence: if numbers.is_empty() { ["Not according to the records"] } else { numbers },
  }
}

// It names its countries either way, since a sheet may have this finding for several questions.
fn gaps_finding(search: Search, family: Family, today: Date) -> Finding {
  verdict = search.gaps_verdict(family, today)
  evidence = match verdict {
    :met => "In {places(search.chosen_countries(family, today), "and")}"
    :in_doubt => {
      doubted = search.gaps_of(family, today).filter(gap => gap.outlook == :check)
      "Can't be ruled out in {places(doubted.map(gap => gap.country), "or")}"
    }
    :unmet => "Not in {places(search.none_countries(), "or")}, according to the records"
  }

  asked = wording.qualified(wording.gaps_phrase(search.gaps), search)
  Finding { asked, is_met: verdict == :met, evidence: [evidence] }
}
