import ./entries { entries_for }
import ./family { all_filings, families_of }
import ./filing { Filing }
import ./following { follow, lost_for }
import ./helpers { anything, row, search_of, today }
import ./sheets { addressees, sheet_for }

table Owner | written: Str {
  acme      | "Acme"
  brill     | "Brill"
  cole      | "Cole"
  nobody    | "No client"
}

type Invention = sail | keel

// Each invention has three filings, which these own.
type Owners = (Owner, Owner, Owner)

type Step =
  | tick(Invention)
  | untick(Invention)
  | include(Owner, Invention)
  | remove(Owner, Invention)
  | empty(Owner)
  | undo(u8)
  | reopen(Invention, Owners)

// The model follows README.md's rules for shared families, for one invention and one question.
// An inclusion remembers who owned each filing when the clerk made it.
type Standing = off | undecided | let_in(knowing: List<Owner>)

data Model {
  owners: List<Owner>,
  is_listed: Bool = false,
  sheets: List<Standing> = List.filled(4, Standing.off),
}

fn Model.is_on(self, owner: Owner) -> Bool { @owners.has(owner) and @sheets[Int(owner)] != :off }

fn Model.is_ticked(self) -> Bool { Owner.all.any(owner => @is_on(owner)) }

fn Model.is_held(self, owner: Owner) -> Bool {
  @is_on(owner)
    and @sheets[Int(owner)] == :undecided
    and @owners.any(it => it != owner and it != :nobody)
}

fn Model.lapse(edit self) {
  for sheet in Owner.all {
    :let_in(knowing) = @sheets[Int(sheet)] else continue
    is_further = List.filled_by(
      @owners.size,
      at => @owners[at] != sheet and @owners[at] != :nobody and @owners[at] != knowing[at],
    )
    if is_further.has(true) { @sheets[Int(sheet)] = :undecided }
  }
}

fn Model.clear(edit self) {
  (@is_listed, @sheets) = (false, List.filled(4, Standing.off))
}

fn docket(models: [Model]) -> List<Family> {
  var rows = List<Filing>()
  for at, model in models {
    for place, owner in model.owners {
      rows.push(row("US {at}{place}", earlier: ["US {at}0"], client: owner.written))
    }
  }

  families_of(rows)
}

// `before` has each removed invention's place in the docket, and its model just before.
data Removal { owner: Owner, taken: List<Tick>, before: List<(Int, Model)> }

test "the sheets and the ticks follow a plain model through any steps" (
  first: Owners,
  steps: List<Step>,
) {
  var models: List<Model> = [
    Model { owners: [first.0, first.1, first.2] },
    Model { owners: [:acme, :acme, :brill] },
  ]
  var ticks = List<Tick>(), removals = List<Removal>(), ever_included = Set<Text>()
  for step in [Step.tick(:sail), :tick(:keel)] + steps {
    families = docket(models)
    match step {
      :tick(it) => {
        tick_family(edit ticks, families[Int(it)], anything())
        edit model = models[Int(it)]
        if not model.is_ticked() {
          (model.is_listed, model.sheets) = (true, List.filled(4, Standing.undecided))
        }
      }
      :untick(it) => {
        untick_family(edit ticks, families[Int(it)], anything())
        if models[Int(it)].is_ticked() { models[Int(it)].clear() }
      }
      :include(owner, it) => if models[Int(it)].is_held(owner) {
        include(edit ticks, owner.written, families[Int(it)])
        models[Int(it)].sheets[Int(owner)] = :let_in(models[Int(it)].owners)
        ever_included.extend(disclosures(owner, families[Int(it)]))
      }
      :remove(owner, _) | :empty(owner) => {
        chosen: List<Int> = if step is :remove(_, it) { [Int(it)] } else { [0, 1] }
        going = chosen.filter(at => models[at].is_on(owner))
        taken = remove(edit ticks, owner.written, going.map(at => families[at]))
        removals.push(Removal { owner, taken, before: going.map(at => (at, models[at])) })
        for at in going {
          models[at].sheets[Int(owner)] = :off
          if not models[at].is_ticked() { models[at].clear() }
        }
      }
      :undo(which) => if not removals.is_empty() {
        removal = removals.remove(Int(which) % removals.size)
        put_back(edit ticks, removal.owner.written, removal.taken)
        for (at, before) in removal.before {
          edit model = models[at]
          if not model.is_listed {
            model.is_listed = true
            model.sheets = Owner.all.map(it => if before.owners.has(it) {
              Standing.off
            } else {
              before.sheets[Int(it)]
            })
          }

          sheet = Int(removal.owner)
          if model.sheets[sheet] == :off { model.sheets[sheet] = before.sheets[sheet] }
        }
      }
      :reopen(it, owners) => models[Int(it)].owners = [owners.0, owners.1, owners.2]
    }

    if step is :undo(_) | :reopen(_, _) {
      follow(edit ticks, docket(models))
      for edit model in models { model.lapse() }
    }

    expect_nothing_given_away(ticks, docket(models), ever_included)
    expect_agreement(ticks, models)
  }
}

// What the family would tell this client of other clients' filings.
fn disclosures(sheet: Owner, family: Family) -> List<Text> {
  others = family.filings.filter(it => it.client != sheet.written and it.client != "No client")
  others.map(it => "{it.client}'s {it.number.written} on {sheet.written}'s sheet")
}

// No sheet shows another client's filing unless the clerk included that very filing there.
fn expect_nothing_given_away(ticks: [Tick], families: [Family], ever_included: Set<Text>) {
  entries = entries_for(ticks, families, today)
  for owner in Owner.all {
    told = sheet_for(owner.written, entries).shown.flat_map(it => disclosures(owner, it.family))
    expect told.filter(it => not ever_included.has(it)) == []
  }
}

fn expect_agreement(ticks: [Tick], models: [Model]) {
  families = docket(models)
  entries = entries_for(ticks, families, today)
  places: List<Int> = [0, 1]
  expect families.map(family => ticks.any(it => it.is_for(family, anything())))
    == models.map(it => it.is_ticked())
  expect addressees(entries)
    == Owner.all.filter(owner => models.any(it => it.is_on(owner))).map(it => "{it.written}")
  for owner in Owner.all {
    sheet = sheet_for(owner.written, entries)
    on_sheet = places.filter(at => models[at].is_on(owner))
    expect sheet.held.map(it => it.family)
      == on_sheet.filter(at => models[at].is_held(owner)).map(at => families[at])
    expect sheet.shown.map(it => it.family)
      == on_sheet.filter(at => not models[at].is_held(owner)).map(at => families[at])
  }
}

// Says "shown", "held" or nothing for Acme's sheet, and then for Brill's.
fn standings(ticks: [Tick], family: Family) -> Text {
  entries = entries_for(ticks, [family], today)
  sheets = [sheet_for("Acme", entries), sheet_for("Brill", entries)]
  sheets.map(it => "shown".repeat(it.shown.size) + "held".repeat(it.held.size)).join(",")
}

test "a choice is for the family, whatever its questions, and only a new tick starts it over" {
  family = docket([Model { owners: [:acme, :brill] }])[0]
  other = Question(search_of("some.US"))
  var ticks = List<Tick>()
  tick_family(edit ticks, family, anything())
  tick_family(edit ticks, family, other)
  include(edit ticks, "Acme", family)
  _ = remove(edit ticks, "Brill", [family])
  untick_family(edit ticks, family, anything())
  tick_family(edit ticks, family, other)
  expect standings(ticks, family) == "shown,"
  tick_family(edit ticks, family, anything())
  expect standings(ticks, family) == "held,held" and ticks.size == 2
}

test "a removal holds once an earlier filing is recorded, and an inclusion if that's its client's" {
  (client, expected) = each(("Acme", "shown,"), ("Brill", "held,"))
  later = [row("EP 1", earlier: ["US 1"]), row("JP 1", earlier: ["US 1"], client: "Brill")]
  var ticks = List<Tick>()
  family = families_of(later)[0]
  tick_family(edit ticks, family, anything())
  include(edit ticks, "Acme", family)
  _ = remove(edit ticks, "Brill", [family])
  grown = families_of(later + [row("US 1", filed: "2020-01-01", client: client)])
  follow(edit ticks, grown)
  expect standings(ticks, grown[0]) == expected
}

test "two ticks that differ in one part of their question outlast Undo, and are unticked apart" {
  first = Question(search_of("none.JP"))
  second = each(
    Question { ..first, conditions: "none.US" },
    Question { ..first, timing: :missing },
    Question { ..first, gaps: :open },
    Question { ..first, ignores_spent: true },
  )
  family = docket([Model { owners: [:acme] }])[0]
  var ticks = List<Tick>()
  for question in [first, second] { tick_family(edit ticks, family, question) }
  taken = remove(edit ticks, "Acme", [family])
  put_back(edit ticks, "Acme", taken)
  follow(edit ticks, [family])
  expect ticks.map(it => it.question) == [first, second]
  untick_family(edit ticks, family, first)
  expect ticks.map(it => it.question) == [second]
}

// In the next test, each docket may drop any of four filings, link them anew, or sell them.
type Place = Int where 0 <= it < 4
type Cluster = Int where 0 <= it < 3
data Record { is_dropped: Bool, cluster: Cluster, owner: Owner }

type Move =
  | tick(Place, ignores_spent: Bool)
  | untick(Place)
  | include(Place)
  | remove(Place)
  | open([Record; 4])
  | amend(Place, Record)
  // The removal is undone once the docket has changed.
  | regret(Place, Place, Record)

fn families_in(records: [Record]) -> List<Family> {
  var rows = List<Filing>()
  for at, it in records {
    if it.is_dropped { continue }
    rows.push(row("US {at}", earlier: ["WO {it.cluster}"], client: it.owner.written))
  }

  families_of(rows)
}

// A tick's word that it will list this filing's family, if the sheet's client has a filing in it.
data Promise { tick: Int, id: Text, sheet: Owner }

fn Promise.lists(self, family: Family) -> Bool {
  family.has(@id) and family.clients().has(@sheet.written)
}

// `allowed` has the sheets that may list each filing's family. It has more than `owed`, for a
// filing that was out of the docket, or on no sheet, when the clerk acted.
data Promises { owed: List<Promise> = [], allowed: Set<(Text, Owner)> = Set() }

fn is_on_sheet(owner: Owner, family: Family, ticks: [Tick]) -> Bool {
  sheet = sheet_for(owner.written, entries_for(ticks, [family], today))
  not (sheet.shown + sheet.held).is_empty()
}

fn Promises.expect_kept(self, families: [Family], ticks: [Tick]) {
  for family in families {
    for owner in Owner.all.filter(it => family.clients().has(it.written)) {
      is_on = is_on_sheet(owner, family, ticks)
      expect is_on or not @owed.any(it => it.sheet == owner and it.lists(family))
      expect not is_on or family.filings.any(it => @allowed.has((it.number.id, owner)))
    }
  }
}

// The clerk has put the family on this sheet, with whatever has joined it or may come back to it.
fn Promises.allow(edit self, sheet: Owner, family: Family, records: [Record]) {
  others = families_in(records).filter(it => not it.filings.any(filing => family.has(filing.id())))
  for at in 0..records.size {
    if not others.any(it => it.has("US{at}")) { @allowed.add(("US{at}", sheet)) }
  }
}

// The clerk has taken the family off these sheets.
fn Promises.release(edit self, sheets: [Owner], family: Family, families: [Family]) {
  @allowed.retain(((id, owner)) => not (family.has(id) and sheets.has(owner)))
  @owed.retain(it => families.any(other => other.has(it.id)) and @allowed.has((it.id, it.sheet)))
}

// A tick that has a filing on no sheet is over for it, and isn't owed to its family's next client.
fn Promises.end_idle(edit self, families: [Family]) {
  for family in families {
    listing = @owed.filter(it => it.lists(family))
    @owed.retain(
      it => not family.has(it.id)
        or listing.any(other => other.tick == it.tick and other.id == it.id)
    )
  }
}

test "whatever the dockets do, a ticked filing's family stays on each sheet until it's removed" (
  first: [Record; 4],
  moves: List<Move>,
) {
  var records = first, ticks = List<Tick>(), promises = Promises {}, ever_included = Set<Text>()
  for turn, move in [Move.tick(0, false), :tick(3, false)] + moves {
    families = families_in(records)
    place = match move {
      :tick(at, _) | :untick(at) | :include(at) | :remove(at) | :regret(at, _, _) => at
      :open(_) | :amend(_, _) => 0
    }

    owner = records[place].owner
    family = families.first_where(it => it.has("US{place}"))
    is_on = family is some(it) and is_on_sheet(owner, it, ticks)
    listed_before = entries_for(ticks, families, today).map(it => it.family)
    match (move, family) {
      (:open(next), _) => records = copy next
      (:amend(at, record), _) => records[at] = record
      (:tick(_, ignores_spent), some(ticked)) => {
        question = anything(ignores_spent: ignores_spent)
        if ticks.any(it => it.is_for(ticked, question)) { continue }
        tick_all(edit ticks, [ticked], question)
        for sheet in Owner.all {
          promises.owed.extend(ticked.filings.map(it => Promise { tick: turn, id: it.id(), sheet }))
          promises.allow(sheet, ticked, records)
        }
      }
      (:untick(_), some(unticked)) => if is_on {
        for ignores_spent in [false, true] {
          untick_family(edit ticks, unticked, anything(ignores_spent: ignores_spent))
        }

        promises.release(
          Owner.all.filter(it => unticked.clients().has(it.written)),
          unticked,
          families,
        )
      }
      (:include(_), some(held)) => if is_on {
        include(edit ticks, owner.written, held)
        ever_included.extend(disclosures(owner, held))
      }
      (:remove(_), some(removed)) => if is_on {
        _ = remove(edit ticks, owner.written, [removed])
        promises.release([owner], removed, families)
      }
      (:regret(_, at, record), some(removed)) => if is_on {
        undone = promises.owed.filter(it => it.sheet == owner and it.lists(removed))
        taken = remove(edit ticks, owner.written, [removed])
        promises.release([owner], removed, families)
        promises.end_idle(families)
        records[at] = record
        follow(edit ticks, families_in(records))
        promises.end_idle(families_in(records))

        // Undo is for that sheet alone.
        put_back(edit ticks, owner.written, taken)
        promises.owed.extend(undone.map(it => Promise { ..it, tick: turn }))
        promises.allow(owner, removed, records)
      }
      else => {}
    }

    now = families_in(records)
    follow(edit ticks, now)
    promises.expect_kept(now, ticks)
    expect_nothing_given_away(ticks, now, ever_included)
    if move is :open(_) | :amend(_, _) { expect_told(listed_before, now, ticks) }
    promises.end_idle(now)
  }
}

// A family that was listed still is, at least in part, or else the clerk is told that it's gone. A
// filing that comes back to the list may be standing for it.
fn expect_told(before: [Family], now: [Family], ticks: [Tick]) {
  listed = all_filings(entries_for(ticks, now, today).map(it => it.family))
  told = lost_for(ticks, now).map(it => it.name.title)
  for family in before {
    expect told.has(family.title())
      or listed.any(it => family.has(it.id()) or not before.any(other => other.has(it.id())))
  }
}
