const iss_first = "1 25544U 98067A   08264.51782528 -.00002182  00000-0 -11606-4 0  2927"
const iss_second = "2 25544  51.6416 247.4627 0006703 130.5360 325.0288 15.72125391563537"

// Overwrites part of a line, and mends its check digit.
fn altered(line: Str, column: Int, text: Str) -> Text {
  body = "{line[..column - 1]}{text}{line[column - 1 + text.size..68]}"
  total = body.count("-") + [1, 2, 3, 4, 5, 6, 7, 8, 9].sum(n => n * body.count("{n}"))
  "{body}{total % 10}"
}

fn with_first(column: Int, text: Str) -> Elements {
  ElementSet.parse(altered(iss_first, column, text), iss_second).elements
}

fn with_second(column: Int, text: Str) -> Elements {
  ElementSet.parse(iss_first, altered(iss_second, column, text)).elements
}

test "reads a published element set" {
  set = ElementSet.parse(iss_first, iss_second)
  expect set.satellite == 25544 and set.set_number == 292
  expect set.elements == Elements {
    epoch: time.parse("2008-09-20T12:25:40.104192Z") else panic("that's a time"),
    inclination: 51.6416,
    node: 247.4627,
    eccentricity: 0.0006703,
    perigee: 130.536,
    mean_anomaly: 325.0288,
    mean_motion: 15.72125391,
  }
}

test "two-digit years run from 1957 to 2056" {
  expect "{with_first(19, "57001.00000000").epoch}" == "1957-01-01T00:00:00.000Z"
  expect "{with_first(19, "99365.50000000").epoch}" == "1999-12-31T12:00:00.000Z"
  expect "{with_first(19, "00 60.25000000").epoch}" == "2000-02-29T06:00:00.000Z"
  expect "{with_first(19, "56366.00000000").epoch}" == "2056-12-31T00:00:00.000Z"
  expect with_first(19, each("23366.0", "24367.0", "24000.5", "24   .5", "2O001.0")) fails :epoch
}

test "any one wrong digit is caught" {
  at = each(2..69)
  var first = copy iss_first.bytes, second = copy iss_second.bytes
  if first[at].is_digit() {
    first[at] = '0' + (first[at] - '0' + 1) % 10
    expect ElementSet.parse(first, iss_second) fails :first_check_digit
  }

  if second[at].is_digit() {
    second[at] = '0' + (second[at] - '0' + 7) % 10
    expect ElementSet.parse(iss_first, second) fails :second_check_digit
  }
}

test "lines that don't belong together aren't paired" {
  expect with_second(3, "25545") fails :numbers_differ
  expect ElementSet.parse(iss_second, iss_first) fails :not_a_pair
  expect ElementSet.parse(iss_first[..68], iss_second) fails :first_width
  expect ElementSet.parse(iss_first, "{iss_second}0") fails :second_width
}

test "a right check digit doesn't excuse a malformed field" {
  expect with_first(9, "X") fails :layout
  expect with_first(each(36, 46, 55), "O") fails :drag
  expect with_first(66, "O") fails :counter
  expect with_second(9, each("180.0001", "-51.6416", "51.64160")) fails :angle
  expect with_second(each(18, 35, 44), "360.0001") fails :angle
  expect with_second(27, ".006703") fails :eccentricity
  expect with_second(53, " 0.00000000") fails :mean_motion
}

test "the spellings of old archives are accepted" {
  expect with_first(
    34,
    each("+.00002182 +00000+0 +11606-4", "0.00002182           00000 0"),
  ) succeeds
  expect with_first(65, "    ") succeeds
  expect ElementSet.parse("{iss_first}  \r", "{iss_second}\r") succeeds
}

test satellite_number {
  "00005" => 5
  "    5" => 5
  "A0000" => 100_000
  "J2931" => 182_931
  "Z9999" => 339_999
  "I0000" => none
  "A 123" => none
  "     " => none
}
