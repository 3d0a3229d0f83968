// Tells whether two names are one client's.
import unicode

// What stands for the client of a filing whose rows name none.
pub const no_client = "No client"

// Names have one key if they differ only in capitals, spacing, full stops or commas.
pub fn client_key(name: Str) -> Text {
  var unmarked = ""
  for letter in name.chars {
    if letter is not '.' | ',' | '．' | '，' { unmarked.push_char(letter) }
  }

  unicode.name_key(unicode.words(unmarked).join(" "))
}

// How `clients` spell the name, or the name itself if it's none of theirs.
pub fn spelling_among(clients: [Text], name: Str) -> Text {
  key = client_key(name)
  clients.first_where(client => client_key(client) == key) else name
}
