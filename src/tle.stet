// The two-line element format: fixed columns, implied decimal points, two-digit years and check
// digits. Columns are counted from 1 here, as in the format's own description.
import time

const line_width = 69

// What an element set says. Angles are in degrees.
pub data Elements {
  epoch: Moment,
  inclination: F64,
  node: F64,  // the right ascension of the ascending node
  eccentricity: F64,
  perigee: F64,  // the argument of perigee
  mean_anomaly: F64,
  mean_motion: F64,  // in revolutions a day
}

pub table Fault      | message: Str {
  not_a_pair         | "they aren't a line 1 and a line 2"
  first_width        | "line 1 isn't 69 characters long"
  second_width       | "line 2 isn't 69 characters long"
  first_check_digit  | "the check digit of line 1 is wrong"
  second_check_digit | "the check digit of line 2 is wrong"
  numbers_differ     | "the lines have different satellite numbers"
  layout             | "a column holds a character that doesn't belong there"
  satellite          | "the satellite number is malformed"
  epoch              | "the epoch is malformed, or isn't a day of its year"
  drag               | "a drag term is malformed"
  counter            | "the element set number or the revolution number is malformed"
  angle              | "an angle is malformed or out of range"
  eccentricity       | "the eccentricity is malformed"
  mean_motion        | "the mean motion is malformed or zero"
}

// Two lines that belong together. They're borrowed from the archive, with any trailing blanks.
pub type ElementSet {
  pub readonly first: [u8],
  pub readonly second: [u8],
  pub readonly satellite: Int,
  pub readonly set_number: Int,
  pub readonly elements: Elements,
}
  claim check_digit_is_right(@first) and check_digit_is_right(@second)
  claim @first[0] == '1' and @second[0] == '2'
  claim @first[2..7] == @second[2..7]
  claim has_no_control_character(@first) and has_no_control_character(@second)

spec fn has_no_control_character(line: [u8]) -> Bool {
  line.size >= 69 and every at in 0..69 { line[at] >= 32 and line[at] != 127 }
}

// The format's rule: a digit counts as itself, a minus sign as 1, and anything else as 0.
spec fn check_digit_is_right(line: [u8]) -> Bool {
  line.size >= 69 and Int(line[68]) - 48 == line[..68].sum(c => worth(c)) % 10
}

spec fn worth(c: u8) -> Int {
  if 48 <= c <= 57 { Int(c) - 48 } else if c == 45 { 1 } else { 0 }
}

pub fn ElementSet.parse(first: [u8], second: [u8]) -> ElementSet {
  claim if succeeds { result.first == first and result.second == second }

  if not has_width(first) { fail Fault.first_width }
  if not has_width(second) { fail Fault.second_width }
  if first[0] != '1' or second[0] != '2' { fail Fault.not_a_pair }
  if not passes_check(first) { fail Fault.first_check_digit }
  if not passes_check(second) { fail Fault.second_check_digit }
  if first[2..7] != second[2..7] { fail Fault.numbers_differ }

  check_unused_fields(first, second)
  satellite = satellite_number(columns(first, 3, 7)) else fail Fault.satellite
  set_number = counter(columns(first, 65, 68)) else fail Fault.counter
  ElementSet { first, second, satellite, set_number, elements: read_elements(first, second) }
}

fn has_width(line: [u8]) -> Bool {
  line.size >= line_width and line[line_width..].all(c => c.is_space())
}

fn passes_check(line: [u8]) -> Bool {
  require line.size >= line_width
  claim result == check_digit_is_right(line)

  var total = 0
  for c in line[..line_width - 1] {
    if c.is_digit() { total += Int(c - '0') } else if c == '-' { total += 1 }
  }

  Int(line[line_width - 1]) == Int('0') + total % 10
}

fn read_elements(first: [u8], second: [u8]) -> Elements {
  eccentricity = whole(columns(second, 27, 33)) else fail Fault.eccentricity
  mean_motion = decimal(columns(second, 53, 63), places: 8) else fail Fault.mean_motion
  if mean_motion == 0 { fail Fault.mean_motion }

  Elements {
    epoch: epoch(columns(first, 19, 32)) else fail Fault.epoch,
    inclination: angle(columns(second, 9, 16), most: 180),
    node: angle(columns(second, 18, 25), most: 360),
    eccentricity: F64(eccentricity) / 1e7,
    perigee: angle(columns(second, 35, 42), most: 360),
    mean_anomaly: angle(columns(second, 44, 51), most: 360),
    mean_motion: F64(mean_motion) / 1e8,
  }
}

// A check digit can't see a letter in place of a zero, or a shifted field, so the parts that
// nothing reads have to be well formed too.
fn check_unused_fields(first: [u8], second: [u8]) {
  claim if succeeds {
    has_no_control_character(first) and has_no_control_character(second)
  }

  is_laid_out = is_printable(first[..line_width])
    and is_printable(second[..line_width])
    and [2, 9, 18, 33, 44, 53, 62, 64].all(column => first[column - 1] == ' ')
    and [2, 8, 17, 26, 34, 43, 52].all(column => second[column - 1] == ' ')
  if not is_laid_out { fail Fault.layout }

  has_drag_terms = first[33] is ' ' | '+' | '-' | '0'
    and decimal(columns(first, 35, 43), places: 8) is not none
    and is_exponential(columns(first, 45, 52))
    and is_exponential(columns(first, 54, 61))
  if not has_drag_terms { fail Fault.drag }
  if counter(columns(second, 64, 68)) is none { fail Fault.counter }
}

fn is_printable(text: [u8]) -> Bool { text.all(c => c is ' '..='~') }

fn columns(line: [u8], from: Int, through: Int) -> [u8] { line[from - 1..through] }

// Reads digits that may be padded with spaces on the left.
fn whole(field: [u8]) -> Int? { Int.of(try field.trim_start().parse_digits(10)) }

// Old archives leave their counters blank.
fn counter(field: [u8]) -> Int? {
  if field.trim().is_empty() { 0 } else { whole(field) }
}

// Reads a number whose point is in a fixed column, in units of its last place.
fn decimal(field: [u8], places: Int) -> Int? {
  (units, some(fraction)) = field.cut('.') else return none
  if fraction.size != places or not fraction.all(c => c.is_digit()) { return none }
  (try counter(units)) * 10.pow(places) + (try whole(fraction))
}

fn angle(field: [u8], most: Int) -> F64 {
  units = decimal(field, places: 4) else fail Fault.angle
  if units > most * 10_000 { fail Fault.angle }
  F64(units) / 1e4
}

// "-11606-4" means -0.11606e-4. Old archives leave these fields blank.
fn is_exponential(field: [u8]) -> Bool {
  field.trim().is_empty()
    or (field[0] is ' ' | '+' | '-'
      and whole(field[1..6]) is not none
      and field[6] is ' ' | '+' | '-'
      and field[7].is_digit())
}

// Reads YYDDD.DDDDDDDD. Nothing flew before 1957, so the years run from 1957 to 2056.
fn epoch(field: [u8]) -> Moment? {
  short_year = try whole(field[..2])
  year = short_year + if short_year >= 57 { 1900 } else { 2000 }
  ticks = try decimal(field[2..], places: 8)
  date = try (try time.Date.of(year, 1, 1)).plus_days(ticks / 100_000_000 - 1)
  if date.year != year { return none }

  // A hundred-millionth of a day is exactly 864 microseconds.
  date.start_of_day() + 864us * (ticks % 100_000_000)
}

// Reads a catalog number. From 100,000 on, a letter stands for the first two digits ("Alpha-5").
pub fn satellite_number(field: [u8]) -> Int? {
  if field.size == 5 and "ABCDEFGHJKLMNPQRSTUVWXYZ".find(field[0]) is some(letter) {
    if not field[1].is_digit() { return none }
    return (letter + 10) * 10_000 + (try whole(field[1..]))
  }

  whole(field)
}
