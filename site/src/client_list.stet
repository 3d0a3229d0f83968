// The ticks, which this browser keeps.
import json { Json }
import storage
import widgets/toasts
import ./portfolio
import ./rules/entries { entries_for }
import ./rules/family { Family }
import ./rules/following { follow, lost_for }
import ./rules/listing
import ./rules/question { Question }
import ./rules/search { Search }
import ./rules/ticks { FamilyName, Tick }

data Saved { ticks: List<Tick> = [] }

// Saved lists have the name that the field had when it was first saved.
Saved is Json { ticks as "picks" }

live saved = storage.slot("client-list", Saved {}, from_text: read_saved)

fn read_saved(text: Str) -> Saved? {
  // This refuses a damaged name, which `try_decode` would skip along with all that's under it.
  json.decode_saved<Saved>(text) catch _ { return none }
}

pub live is_unreadable = @saved.is_unreadable
pub live entries = entries_for(@saved.value.ticks, portfolio.families, portfolio.today)
pub live lost = lost_for(@saved.value.ticks, portfolio.families)
live ticks_by_family = Map.of(@entries, entry => (entry.family.first().number.id, entry.ticks))

pub fn has(family: Family, search: Search) -> Bool {
  ticks = @ticks_by_family.get(family.id()) else return false
  question = Question(search)
  ticks.any(tick => tick.is_for(family, question))
}

pub fn set_ticked(families: [Family], search: Search, is_ticked: Bool) {
  question = Question(search)
  change(ticks => if is_ticked {
    listing.tick_all(edit ticks, families, question)
  } else {
    for family in families { listing.untick_family(edit ticks, family, question) }
  })
}

pub fn include(client: Text, family: Family) {
  change(ticks => listing.include(edit ticks, client, family))
}

pub fn dismiss(name: FamilyName) {
  families = portfolio.families
  change(ticks => following.dismiss(edit ticks, name, families))
}

// Saves the ticks as they stand in the open docket: named, divided, and with inclusions lapsed.
pub fn catch_up() {
  // A save would replace the list before the clerk has heard that it can't be read.
  if @is_unreadable { return }
  families = portfolio.families
  @saved.change(it => follow(edit it.ticks, families))
}

pub action remove(client: Text, families: List<Family>) {
  overlap if running

  taken = change(ticks => listing.remove(edit ticks, client, families))
  count = families.size.with_noun("family", "families")
  notice = "Removed {count} from the sheet for “{client}”."
  if await toasts.show_with_button(notice, "Undo") {
    change(ticks => listing.put_back(edit ticks, client, taken))

    // The docket may have changed while the notice was showing.
    catch_up()
  }
}

// The docket can change with no chance to save, so the ticks catch up with it before each change.
fn change<R: Owned>(make_change: pure fn(edit List<Tick>) -> R) -> R {
  families = portfolio.families
  @saved.change(it => {
    follow(edit it.ticks, families)
    make_change(edit it.ticks)
  })
}
