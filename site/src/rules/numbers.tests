test "a number is the same however it's spelled" {
  spelling = each("US 17/204,118", "us17204118", " US-17 204.118 ", "US\u{a0}17–204118")
  expect Number.parse(spelling)?.id == "US17204118"
  expect Number.parse(spelling)?.country == "US"
}

test "an international application belongs to WO" {
  expect Number.parse("PCT/JP2024/001234")?.country == "WO"
}

test "a number needs a country and a digit" {
  expect Number.parse(each("", "17/204,118", "U1", "none", "Japan 2024-1", "日本 2024")) is none
}

test "full-width digits are read, so two such numbers aren't one filing" {
  expect Number.parse("JP 2024-００１")?.id == "JP2024001"
  expect Number.parse("JP 2024-００２")?.id == "JP2024002"
}

test "a number's letters and leading zeros are part of it" {
  expect Number.parse("MX/a/2020/001234")?.id == "MXA2020001234"
}

test "full-width letters are read, so a utility model isn't taken for a patent" {
  expect Number.parse(each("JP 2024-001Ｕ", "JP 2024-001ｕ"))?.id == "JP2024001U"
}

test "what people write for a country is filed under that country, or else refused" {
  (written, country) = each(
    ("UK", "GB"),
    ("EU", "EP"),
    ("JA", "JP"),
    ("SP", "ES"),
    ("KO", "KR"),
    ("SW", "SE"),
    ("EL", "GR"),
    ("PO", "PL"),
    ("TU", "TR"),
    ("IC", "IS"),
  )
  expect (Number.parse("{written} 2024-1")?.country else country) == country
}

expect Number.parse("Germany 2024-1") is none

test "any real office is read, even a regional or a former one" {
  code = each("AD", "GB", "HK", "TW", "ZW", "AP", "EA", "EP", "GC", "OA", "WO", "DD", "SU")
  expect Number.parse("{code} 2024-1")?.country == code
}
