// What the page knows about countries and their patent offices.
import ./filing { Country }

// ISO 3166's codes, and then a line of regional offices, Kosovo and former states.
const codes = """
  AD AE AF AG AI AL AM AO AQ AR AS AT AU AW AX AZ BA BB BD BE BF BG BH BI BJ BL BM BN BO BQ BR BS
  BT BV BW BY BZ CA CC CD CF CG CH CI CK CL CM CN CO CR CU CV CW CX CY CZ DE DJ DK DM DO DZ EC EE
  EG EH ER ES ET FI FJ FK FM FO FR GA GB GD GE GF GG GH GI GL GM GN GP GQ GR GS GT GU GW GY HK HM
  HN HR HT HU ID IE IL IM IN IO IQ IR IS IT JE JM JO JP KE KG KH KI KM KN KP KR KW KY KZ LA LB LC
  LI LK LR LS LT LU LV LY MA MC MD ME MF MG MH MK ML MM MN MO MP MQ MR MS MT MU MV MW MX MY MZ NA
  NC NE NF NG NI NL NO NP NR NU NZ OM PA PE PF PG PH PK PL PM PN PR PS PT PW PY QA RE RO RS RU RW
  SA SB SC SD SE SG SH SI SJ SK SL SM SN SO SR SS ST SV SX SY SZ TC TD TF TG TH TJ TK TL TM TN TO
  TR TT TV TW TZ UA UG UM US UY UZ VA VC VE VG VI VN VU WF WS YE YT ZA ZM ZW
  AP BX EA EM EP GC IB OA WO XK XN XV CS DD SU YU
  """

// A mistaken code mustn't become a country of its own, which would leave a gap in the one meant.
pub fn from_code(code: Str) -> Country? {
  if code == "UK" { return "GB" }
  if code.bytes is ['A'..='Z', 'A'..='Z'] and codes.contains(code) { code } else { none }
}

// The offices that the page knows by name. Any other is shown by its code.
table Office    | code: Str | phrase: Str       | is_under_ep: Bool {
  international | "WO"      | "the PCT"         | false
  united_states | "US"      | "the US"          | false
  canada        | "CA"      | "Canada"          | false
  mexico        | "MX"      | "Mexico"          | false
  brazil        | "BR"      | "Brazil"          | false
  europe        | "EP"      | "Europe"          | false
  britain       | "GB"      | "the UK"          | true
  germany       | "DE"      | "Germany"         | true
  france        | "FR"      | "France"          | true
  italy         | "IT"      | "Italy"           | true
  spain         | "ES"      | "Spain"           | true
  netherlands   | "NL"      | "the Netherlands" | true
  switzerland   | "CH"      | "Switzerland"     | true
  sweden        | "SE"      | "Sweden"          | true
  finland       | "FI"      | "Finland"         | true
  japan         | "JP"      | "Japan"           | false
  china         | "CN"      | "China"           | false
  korea         | "KR"      | "South Korea"     | false
  india         | "IN"      | "India"           | false
  australia     | "AU"      | "Australia"       | false
}

fn office(country: Str) -> Office? { Office.all.first_where(it => it.code == country) }

// A country's name as it goes in a sentence, such as "the US".
pub fn name(country: Str) -> Text { office(country)?.phrase else country }

// Whether a European patent can take effect in the country.
pub fn is_under_ep(country: Str) -> Bool { office(country)?.is_under_ep else false }

// Each country once, with neighbors side by side and those that have no name last.
pub fn in_order(countries: [Country]) -> List<Country> {
  var listed = List<Country>()
  for country in Set.of(countries) { listed.push(country) }
  listed.sorted_by(it => (office(it).map(known => Int(known)) else Office.all.size, it))
}

expect in_order(["ZA", "JP", "US", "AR", "JP"]) == ["US", "JP", "AR", "ZA"]
expect name("GB") == "the UK" and name("ZA") == "ZA"
