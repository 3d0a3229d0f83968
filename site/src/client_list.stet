// The picks, which this browser keeps.
import json { Json }
import storage
import widgets/toasts
import ./portfolio
import ./rules/family { Family }
import ./rules/filing { full_id }
import ./rules/listing
import ./rules/picks { Pick, entries_for }
import ./rules/search { Search }

data Saved { picks: List<Pick> = [] }
Saved is Json

live saved = storage.slot("client-list", Saved {}, from_text: read_saved)

fn read_saved(text: Str) -> Saved? {
  // This refuses a damaged name, which `try_decode` would skip along with all that's under it.
  var list = json.decode_saved<Saved>(text) catch _ { return none }

  // A pick may have been saved under a PCT number's short form.
  for edit pick in list.picks { pick.filing = full_id(pick.filing) }
  list
}

pub live is_unreadable = @saved.is_unreadable
pub live entries = entries_for(@saved.value.picks, portfolio.families, portfolio.today)

pub fn has(family: Family, search: Search) -> Bool {
  @saved.value.picks.any(pick => pick.is_for(family, search))
}

pub fn set_picked(families: [Family], search: Search, is_picked: Bool) {
  @saved.change(it => {
    for family in families {
      if is_picked {
        listing.tick(edit it.picks, family, search)
      } else {
        listing.untick(edit it.picks, family, search)
      }
    }
  })
}

pub fn include(client: Text, family: Family) {
  @saved.change(it => listing.include(edit it.picks, client, family))
}

pub fn drop_lapsed() {
  // A save would replace the list before the clerk has heard that it can't be read.
  if @is_unreadable { return }
  families = portfolio.families
  @saved.change(it => listing.drop_lapsed(edit it.picks, families))
}

pub action remove(client: Text, families: List<Family>) {
  overlap if running

  taken = @saved.change(it => listing.remove(edit it.picks, client, families))
  notice = "Removed {families.size.with_noun("family", "families")} from that sheet."
  if await toasts.show_with_button(notice, "Undo") {
    @saved.change(it => listing.put_back(edit it.picks, client, taken))
    drop_lapsed()
  }
}
