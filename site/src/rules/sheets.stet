// Which of the listed families go on each client's sheet.
import ./family { clients_of }
import ./picks { Entry }

// The clients who get a sheet.
pub fn addressees(entries: [Entry]) -> List<Text> {
  claim every client: Text {
    result.has(client) == entries.any(entry => is_meant_for(client, entry))
  }

  clients_of(
    entries.flat_map(entry => entry.family.filings.filter(it => is_kept(entry, it.client)))
  )
}

// What goes on one client's sheet.
pub fn entries_of(client: Text, entries: [Entry]) -> List<Entry> {
  // A family goes, whole, to each of its owners that it wasn't removed from, and to nobody else.
  claim result == entries.filter(entry => is_meant_for(client, entry))

  entries.filter(entry => entry.family.clients().has(client) and is_kept(entry, client))
}

fn is_kept(entry: Entry, client: Str) -> Bool { entry.picks.any(pick => pick.is_on(client)) }

// Whether the client has a filing in the family, and the clerk hasn't removed it from that sheet.
spec fn is_meant_for(client: Str, entry: Entry) -> Bool {
  (any filing in entry.family.filings { filing.client == client })
    and any pick in entry.picks { pick.choice(client) != :removed }
}
