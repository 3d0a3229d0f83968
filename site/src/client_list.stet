// The picks, which this browser keeps.
import json { Json }
import storage
import widgets/toasts
import ./portfolio
import ./rules/family { Family }
import ./rules/filing { full_id }
import ./rules/following { follow, lost_for }
import ./rules/listing
import ./rules/picks { Name, Pick, entries_for }
import ./rules/question { Question }
import ./rules/search { Search }

data Saved { picks: List<Pick> = [] }
Saved is Json

live saved = storage.slot("client-list", Saved {}, from_text: read_saved)

fn read_saved(text: Str) -> Saved? {
  // This refuses a damaged name, which `try_decode` would skip along with all that's under it.
  var list = json.decode_saved<Saved>(text) catch _ { return none }

  // An older page saved only one filing, and maybe in a PCT number's short form.
  for edit pick in list.picks {
    if pick.filings.is_empty() { pick.filings.add(full_id(pick.origin)) }
  }

  list
}

pub live is_unreadable = @saved.is_unreadable
pub live entries = entries_for(@saved.value.picks, portfolio.families, portfolio.today)
pub live lost = lost_for(@saved.value.picks, portfolio.families)
live picks_by_family = Map.of(@entries, entry => (entry.family.first().number.id, entry.picks))

pub fn has(family: Family, search: Search) -> Bool {
  picks = @picks_by_family.get(family.id()) else return false
  question = Question(search)
  picks.any(pick => pick.is_for(family, question))
}

pub fn set_picked(families: [Family], search: Search, is_picked: Bool) {
  question = Question(search)
  change(picks => if is_picked {
    listing.tick_all(edit picks, families, question)
  } else {
    for family in families { listing.untick(edit picks, family, question) }
  })
}

pub fn include(client: Text, family: Family) {
  change(picks => listing.include(edit picks, client, family))
}

pub fn dismiss(name: Name) {
  families = portfolio.families
  change(picks => following.dismiss(edit picks, name, families))
}

// This is called after the docket changes, and also before, when an older tick can still be named.
pub fn follow_docket() {
  // A save would replace the list before the clerk has heard that it can't be read.
  if not @is_unreadable {
    change(_ => {})
  }
}

pub action remove(client: Text, families: List<Family>) {
  overlap if running

  taken = change(picks => listing.remove(edit picks, client, families))
  count = families.size.with_noun("family", "families")
  notice = "Removed {count} from the sheet for “{client}”."
  if await toasts.show_with_button(notice, "Undo") {
    change(picks => listing.put_back(edit picks, client, taken))
    follow_docket()
  }
}

// The docket can change with no chance to save, so the picks catch up with it before each change.
fn change<R: Owned>(make_change: pure fn(edit List<Pick>) -> R) -> R {
  families = portfolio.families
  @saved.change(it => {
    follow(edit it.picks, families)
    make_change(edit it.picks)
  })
}
