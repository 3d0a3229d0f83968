// The offices that the page knows by name. Any other is shown by its code.
import ./filing { Country }

table Office    | code: Str | phrase: Str       | is_under_ep: Bool {
  international | "WO"      | "the PCT"         | false
  united_states | "US"      | "the US"          | false
  canada        | "CA"      | "Canada"          | false
  mexico        | "MX"      | "Mexico"          | false
  brazil        | "BR"      | "Brazil"          | false
  europe        | "EP"      | "Europe"          | false
  britain       | "GB"      | "the UK"          | true
  germany       | "DE"      | "Germany"         | true
  france        | "FR"      | "France"          | true
  italy         | "IT"      | "Italy"           | true
  spain         | "ES"      | "Spain"           | true
  netherlands   | "NL"      | "the Netherlands" | true
  switzerland   | "CH"      | "Switzerland"     | true
  sweden        | "SE"      | "Sweden"          | true
  finland       | "FI"      | "Finland"         | true
  japan         | "JP"      | "Japan"           | false
  china         | "CN"      | "China"           | false
  korea         | "KR"      | "South Korea"     | false
  india         | "IN"      | "India"           | false
  australia     | "AU"      | "Australia"       | false
}

fn office(country: Str) -> Office? { Office.all.first_where(it => it.code == country) }

// A country's name as it goes in a sentence, such as "the US".
pub fn name(country: Str) -> Text { office(country)?.phrase else country }

// Whether a European patent can take effect in the country.
pub fn is_under_ep(country: Str) -> Bool { office(country)?.is_under_ep else false }

// Each country once, with neighbors side by side and those that have no name last.
pub fn in_order(countries: [Country]) -> List<Country> {
  var listed = List<Country>()
  for country in Set.of(countries) { listed.push(country) }
  listed.sorted_by(it => (office(it).map(known => Int(known)) else Office.all.size, it))
}

expect in_order(["ZA", "JP", "US", "AR", "JP"]) == ["US", "JP", "AR", "ZA"]
expect name("GB") == "the UK" and name("ZA") == "ZA"
