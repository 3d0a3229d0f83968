// What the page knows about countries and their patent offices.
import ./filing { Country }

// ISO 3166's codes, and then a line of regional offices, Kosovo and former states.
const codes = """
  AD AE AF AG AI AL AM AO AQ AR AS AT AU AW AX AZ BA BB BD BE BF BG BH BI BJ BL BM BN BO BQ BR BS
  BT BV BW BY BZ CA CC CD CF CG CH CI CK CL CM CN CO CR CU CV CW CX CY CZ DE DJ DK DM DO DZ EC EE
  EG EH ER ES ET FI FJ FK FM FO FR GA GB GD GE GF GG GH GI GL GM GN GP GQ GR GS GT GU GW GY HK HM
  HN HR HT HU ID IE IL IM IN IO IQ IR IS IT JE JM JO JP KE KG KH KI KM KN KP KR KW KY KZ LA LB LC
  LI LK LR LS LT LU LV LY MA MC MD ME MF MG MH MK ML MM MN MO MP MQ MR MS MT MU MV MW MX MY MZ NA
  NC NE NF NG NI NL NO NP NR NU NZ OM PA PE PF PG PH PK PL PM PN PR PS PT PW PY QA RE RO RS RU RW
  SA SB SC SD SE SG SH SI SJ SK SL SM SN SO SR SS ST SV SX SY SZ TC TD TF TG TH TJ TK TL TM TN TO
  TR TT TV TW TZ UA UG UM US UY UZ VA VC VE VG VI VN VU WF WS YE YT ZA ZM ZW
  AP BX EA EM EP GC IB OA WO XK XN XV CS DD SU YU
  """

// A mistaken code mustn't become a country of its own, which would leave a gap in the one meant.
pub fn from_code(code: Str) -> Country? {
  if code == "UK" { return "GB" }
  if lists(codes, code) { code } else { none }
}

// The offices that the page knows by name. Any other is shown by its code.
table Office    | code: Str | phrase: Str {
  international | "WO"      | "the PCT"
  united_states | "US"      | "the US"
  canada        | "CA"      | "Canada"
  mexico        | "MX"      | "Mexico"
  brazil        | "BR"      | "Brazil"
  europe        | "EP"      | "Europe"
  britain       | "GB"      | "the UK"
  germany       | "DE"      | "Germany"
  france        | "FR"      | "France"
  italy         | "IT"      | "Italy"
  spain         | "ES"      | "Spain"
  netherlands   | "NL"      | "the Netherlands"
  switzerland   | "CH"      | "Switzerland"
  sweden        | "SE"      | "Sweden"
  finland       | "FI"      | "Finland"
  japan         | "JP"      | "Japan"
  china         | "CN"      | "China"
  korea         | "KR"      | "South Korea"
  india         | "IN"      | "India"
  australia     | "AU"      | "Australia"
}

fn office(country: Str) -> Office? { Office.all.first_where(it => it.code == country) }

// A country's name as it goes in a sentence, such as "the US".
pub fn name(country: Str) -> Text { office(country)?.phrase else country }

// The European Patent Convention's members, and then a line of states that accept its patents.
const under_ep = """
  AL AT BE BG CH CY CZ DE DK EE ES FI FR GB GR HR HU IE IS IT LI LT LU LV MC MD ME MK MT NL NO PL
  PT RO RS SE SI SK SM TR
  BA GE KH LA MA TN
  """

// The larger markets that haven't joined the PCT.
const outside_pct = "AR BD BO PK PY TW VE"

// Whether a European patent can take effect in the country.
pub fn is_under_ep(country: Str) -> Bool { lists(under_ep, country) }

// Whether a PCT application can lead to a filing in the country.
pub fn is_under_pct(country: Str) -> Bool { country != "WO" and not lists(outside_pct, country) }

fn lists(list: Str, code: Str) -> Bool {
  code.bytes is ['A'..='Z', 'A'..='Z'] and list.contains(code)
}

// Each country once, with neighbors side by side and those that have no name last.
pub fn in_order(countries: [Country]) -> List<Country> {
  claim every country: Country { result.count_of(country) == Int(countries.has(country)) }

  var listed = List<Country>()
  for country in Set.of(countries) { listed.push(country) }
  listed.sorted_by(it => (office(it).map(known => Int(known)) else Office.all.size, it))
}

expect in_order(["ZA", "JP", "US", "AR", "JP"]) == ["US", "JP", "AR", "ZA"]
expect name("GB") == "the UK" and name("ZA") == "ZA"
