// What's saved when the clerk ticks a family, and which families that lists.
import json { Json }
import ./clients { client_key, no_client }
import ./family { Family }
import ./filing { Filing }
import ./homes { Homes }
import ./question { Question }
import ./saved_tick { SavedTick }

// What the clerk has chosen for a family on one client's sheet.
pub type Choice =
  | unmade
  | removed
  // The clerk let these filings of other clients on the sheet. Each id has its client's key.
  | inclusion(filings: Map<Text, Text>)
  // An inclusion that an older page saved. It names no filing, so it includes nothing.
  | lapsed_inclusion(clients: List<Text>)

// Saved lists have the names that the cases had when they were first saved.
pub Choice is Json {
  inclusion as "covering"
  lapsed_inclusion as "included"
}

// Whether the family has nothing for this client's sheet to give away but what was included.
pub fn Choice.includes(self, family: Family, client: Str) -> Bool {
  :inclusion(named) = self else return false
  others_filings(family, client).all(it => named.get(it.id()) == client_key(it.client))
}

// The filings that a family would give away on this client's sheet.
pub fn others_filings(family: Family, client: Str) -> List<Filing> {
  family.filings.filter(filing => filing.client != client and filing.client != no_client)
}

// What the clerk knows a family by: its title, and its earliest filing's number.
pub data FamilyName { title: Text, number: Text }
pub FamilyName is Json

pub fn FamilyName.new(family: Family) -> FamilyName {
  FamilyName { title: family.title(), number: family.first().number.written }
}

// A tick keeps the question and not its answer, so the list follows any change in the records.
pub data Tick {
  // The id of the family's earliest filing when it was ticked, which a tick's parts share.
  origin: Text,
  // The ids of the filings that it had then, less any that have split off since.
  filings: Set<Text>,
  // The family as it was last listed. An older page didn't save this.
  last_seen: FamilyName? = none,
  question: Question,
  // These are kept by each client's key, since the next docket may spell a name another way.
  choices: Map<Text, Choice> = Map(),
}

pub Tick is StandIn {
  fn stand_in(self) -> SavedTick { SavedTick(self) }
  fn from_stand_in(take saved: SavedTick) -> Tick? { saved.into_tick() }
}

pub fn Tick.new(family: Family, question: Question) -> Tick {
  Tick {
    origin: family.id(),
    filings: Set.of(family.filings.map(filing => filing.number.id)),
    last_seen: FamilyName(family),
    question,
  }
}

pub fn Tick.name(self) -> FamilyName {
  @last_seen else FamilyName { title: "The family of {@origin}", number: @origin }
}

pub fn Tick.is_for(self, family: Family, question: Question) -> Bool {
  @question == question and @lists(family)
}

// The parts of a family that has split each have a copy of the same tick.
pub fn Tick.is_same_tick(self, other: Tick) -> Bool {
  @origin == other.origin and @question == other.question
}

pub fn Tick.reaches(self, family: Family) -> Bool {
  family.filings.any(filing => @filings.has(filing.id()))
}

// Whether the tick is this family's, and is still on one of its clients' sheets.
pub fn Tick.lists(self, family: Family) -> Bool {
  @reaches(family) and family.filings.any(filing => @is_on(filing.client))
}

// The positions of the families that the tick lists.
pub fn Tick.listed(self, families: [Family], homes: Homes) -> Set<Int> {
  proved require homes.is_of(families)
  claim every home: Int {
    result.has(home) == (0 <= home < families.size and is_live_tick(self, families[home]))
  }

  var listed = homes.holding(@filings)
  listed.retain(home => @lists(families[home]))
  listed
}

pub fn Tick.is_on(self, client: Str) -> Bool { @choice(client) != :removed }

pub fn Tick.choice(self, client: Str) -> Choice { @choices.get(client_key(client)) else :unmade }

pub fn Tick.choose(edit self, client: Str, choice: Choice) { @choices[client_key(client)] = choice }

pub spec fn is_live_tick(tick: Tick, family: Family) -> Bool {
  family.filings.any(filing => tick.filings.has(filing.number.id))
    and family.filings.any(filing => tick.choice(filing.client) != :removed)
}
