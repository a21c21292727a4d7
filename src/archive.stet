// Finds the records in an archive's files, and says what's wrong with every other line.
import ./tle { ElementSet }

// A title line has up to 24 characters. Some archives put "0 " before it.
const max_title_width = 24

pub data Place { file: Str, line: Int }

// The lines are slices of the file, each with all that came before its line feed.
pub data Record { place: Place, title: [u8]?, set: ElementSet }

pub type Damage = bad_pair(tle.Fault) | no_second_line | no_first_line | not_an_element_line

pub data Reject { place: Place, damage: Damage }

pub data Archive { records: List<Record> = [], rejects: List<Reject> = [] }

data Line { number: Int, text: [u8] }

pub fn Damage.message(self) -> Str {
  match self {
    :bad_pair(fault) => fault.message
    :no_second_line => "a line 1 has no line 2 after it"
    :no_first_line => "a line 2 has no line 1 before it"
    :not_an_element_line => "it's neither an element line nor a title"
  }
}

pub fn Record.epoch(self) -> Moment { @set.elements.epoch }

// Only a line 1 and the line 2 directly after it can be a record, so a lost line costs one record
// and doesn't shift the pairs that follow.
pub fn read(file: Str, contents: [u8]) -> Archive {
  lines = filled_lines(contents.strip_prefix("\u{feff}") else contents)
  var archive = Archive {}, at = 0
  while at < lines.size {
    has_title = is_title(lines[at].text) and begins_with(lines, at + 1, "1 ")
    title: [u8]? = if has_title { lines[at].text } else { none }
    if has_title { at += 1 }

    place = Place { file, line: lines[at].number }
    if begins_with(lines, at, "1 ") and begins_with(lines, at + 1, "2 ") {
      first = lines[at].text
      second = lines[at + 1].text
      at += 2
      set = ElementSet.parse(first, second) catch fault {
        archive.rejects.push(Reject { place, damage: :bad_pair(fault) })
        continue
      }

      archive.records.push(Record { place, title, set })
    } else {
      archive.rejects.push(Reject { place, damage: damage_of_lone_line(lines[at].text) })
      at += 1
    }
  }

  archive
}

fn filled_lines(contents: [u8]) -> List<Line> {
  var lines = List<Line>(), number = 0
  for text in contents.split('\n') {
    number += 1
    if not text.trim().is_empty() { lines.push(Line { number, text }) }
  }

  lines
}

fn begins_with(lines: [Line], at: Int, prefix: Str) -> Bool {
  lines.get(at) is some(line) and line.text.starts_with(prefix)
}

fn is_title(text: [u8]) -> Bool {
  text.starts_with("0 ")
    or (text.trim_end().size <= max_title_width
      and not ["1 ", "2 ", "#"].any(prefix => text.starts_with(prefix)))
}

fn damage_of_lone_line(text: [u8]) -> Damage {
  if text.starts_with("1 ") { return :no_second_line }
  if text.starts_with("2 ") { :no_first_line } else { :not_an_element_line }
}

// Puts records in order of time. Ties are settled by what the records say, with the latest issue
// last, so that the order of the files doesn't matter.
pub fn in_order(take records: List<Record>) -> List<Record> {
  claim is_in_order(result) and result.size == (old records).size
  claim is_permutation(result, old records)

  var ordered = records
  ordered.sort_by(
    record => (
      record.epoch().micros(),
      record.set.set_number,
      record.set.first.trim_end(),
      record.set.second,
    )
  )
  ordered
}

pub spec fn is_in_order(records: [Record]) -> Bool {
  every late in 0..records.size {
    every early in 0..late { records[early].epoch() <= records[late].epoch() }
  }
}

pub fn Record.repeats(self, other: Record) -> Bool {
  @set.first.trim_end() == other.set.first.trim_end()
    and @set.second.trim_end() == other.set.second.trim_end()
}

// Writes records back as an archive.
pub fn text_of(records: [Record]) -> List<u8> {
  claim result == lines_of(records)

  var text = List<u8>()
  for record in records {
    if record.title is some(title) {
      text.extend(title)
      text.push('\n')
    }

    text.extend(record.set.first)
    text.push('\n')
    text.extend(record.set.second)
    text.push('\n')
  }

  text
}

spec fn lines_of(records: [Record]) -> [u8] {
  last = records.last() else return []
  before = lines_of(records[..records.size - 1])
  titled = if last.title is some(title) { before + title + ['\n'] } else { before }
  titled + last.set.first + ['\n'] + last.set.second + ['\n']
}
