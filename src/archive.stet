// Finds the records in an archive's files, and says what's wrong with every other line.
import ./tle { ElementSet }

// A title line has up to 24 characters. Some archives put "0 " before it.
const max_title_width = 24

pub data Place { file: Str, line: Int }

// The lines are slices of the file, each with all that came before its line feed.
pub data Record { place: Place, title: [u8]?, set: ElementSet }

pub type Damage = bad_pair(tle.Fault) | no_second_line | no_first_line | not_an_element_line

pub data Reject { place: Place, damage: Damage }

pub data Archive { records: List<Record> = [], rejects: List<Reject> = [] }

data Line { number: Int, text: [u8] }

pub fn Damage.message(self) -> Str {
  match self {
    :bad_pair(fault) => fault.message
    :no_second_line => "a line 1 has no line 2 after it"
    :no_first_line => "a line 2 has no line 1 before it"
    :not_an_element_line => "it's neither an element line nor a title"
  }
}

pub fn Record.epoch(self) -> Moment { @set.elements.epoch }

pub fn read(file: Str, contents: [u8]) -> Archive {
  claim every record in result.records { is_copied_from(record, file, file_lines(contents)) }
  claim is_in_file_order(result.records)  // So none is read twice.

  // Each line 1 begins a record, or else is listed as damaged.
  claim every at, text in file_lines(contents) {
    if text.starts_with("1 ") { result.has_entry_at(at + 1) }
  }

  pair_up(file, filled_lines(without_mark(contents)))
}

fn without_mark(contents: [u8]) -> [u8] { contents.strip_prefix("\u{feff}") else contents }

spec fn file_lines(contents: [u8]) -> [[u8]] { without_mark(contents).parts('\n') }

// The record's line 1 is at its place, and only blank lines part it from its line 2 and its title.
spec fn is_copied_from(record: Record, file: Str, texts: [[u8]]) -> Bool {
  at = record.place.line - 1
  record.place.file == file
    and 0 <= at < texts.size
    and texts[at] == record.set.first
    and (any later in at + 1..texts.size {
      texts[later] == record.set.second and are_adjacent(texts, at, later)
    })
    and (if record.title is some(title) {
      any earlier in 0..at { texts[earlier] == title and are_adjacent(texts, earlier, at) }
    })
}

spec fn are_adjacent(texts: [[u8]], earlier: Int, later: Int) -> Bool {
  every at, text in texts {
    if earlier < at < later { text.trim().is_empty() }
  }
}

spec fn is_in_file_order(records: [Record]) -> Bool {
  every at in 1..records.size { records[at - 1].place.line < records[at].place.line }
}

spec fn Archive.has_entry_at(self, line: Int) -> Bool {
  (any record in @records { record.place.line == line })
    or (any reject in @rejects { reject.place.line == line })
}

// Only a line 1 and the line 2 directly after it can be a record, so a lost line costs one record
// and doesn't shift the pairs that follow.
fn pair_up(file: Str, lines: [Line]) -> Archive {
  claim every record in result.records {
    any at in 0..lines.size { is_pair_at(record, file, lines, at) }
  }

  claim every at in 0..lines.size { is_accounted_for(lines, at, result) }
  claim if are_numbered_in_order(lines) { is_in_file_order(result.records) }

  var archive = Archive {}, at = 0
  while at < lines.size {
    invariant if are_numbered_in_order(lines) {
      is_in_file_order(archive.records)
        and (at == lines.size
          or every record in archive.records { record.place.line < lines[at].number })
    }

    has_title = is_title(lines[at].text) and begins_with(lines, at + 1, "1 ")
    title: [u8]? = if has_title { lines[at].text } else { none }
    if has_title { at += 1 }

    place = Place { file, line: lines[at].number }
    if begins_with(lines, at, "1 ") and begins_with(lines, at + 1, "2 ") {
      first = lines[at].text
      second = lines[at + 1].text
      at += 2
      set = ElementSet.parse(first, second) catch fault {
        archive.rejects.push(Reject { place, damage: :bad_pair(fault) })
        continue
      }

      archive.records.push(Record { place, title, set })
    } else {
      archive.rejects.push(Reject { place, damage: damage_of_lone_line(lines[at].text) })
      at += 1
    }
  }

  archive
}

spec fn is_pair_at(record: Record, file: Str, lines: [Line], at: Int) -> Bool {
  0 <= at < lines.size - 1
    and record.place.file == file
    and record.place.line == lines[at].number
    and record.set.first == lines[at].text
    and record.set.second == lines[at + 1].text
    and (if record.title is some(title) { at > 0 and title == lines[at - 1].text })
}

// A line has an entry of its own, unless it's the line 2 or the title of a line 1 beside it.
spec fn is_accounted_for(lines: [Line], at: Int, archive: Archive) -> Bool {
  line = lines.get(at) else return false
  archive.has_entry_at(line.number)
    or (line.text.starts_with("2 ") and at > 0 and lines[at - 1].text.starts_with("1 "))
    or (not line.text.starts_with("1 ")
      and is_title(line.text)
      and at + 1 < lines.size
      and lines[at + 1].text.starts_with("1 "))
}

spec fn are_numbered_in_order(lines: [Line]) -> Bool {
  every late in 0..lines.size {
    every early in 0..late { lines[early].number < lines[late].number }
  }
}

fn filled_lines(contents: [u8]) -> List<Line> {
  spec texts = contents.parts('\n')
  claim every line in result {
    1 <= line.number <= texts.size and line.text == texts[line.number - 1]
  }

  claim are_numbered_in_order(result)
  claim every at, text in texts {
    text.trim().is_empty() or any line in result { line.number == at + 1 }
  }

  var lines = List<Line>(), number = 0
  for text in contents.split('\n') {
    invariant 0 <= number <= texts.size and _rest.remaining() == texts[number..]
    invariant every line in lines {
      1 <= line.number <= number and line.text == texts[line.number - 1]
    }

    invariant every at in 0..number {
      texts[at].trim().is_empty() or any line in lines { line.number == at + 1 }
    }

    number += 1
    if not text.trim().is_empty() { lines.push(Line { number, text }) }
  }

  lines
}

fn begins_with(lines: [Line], at: Int, prefix: Str) -> Bool {
  lines.get(at) is some(line) and line.text.starts_with(prefix)
}

fn is_title(text: [u8]) -> Bool {
  text.starts_with("0 ")
    or (text.trim_end().size <= max_title_width
      and not ["1 ", "2 ", "#"].any(prefix => text.starts_with(prefix)))
}

fn damage_of_lone_line(text: [u8]) -> Damage {
  if text.starts_with("1 ") { return :no_second_line }
  if text.starts_with("2 ") { :no_first_line } else { :not_an_element_line }
}

// Puts records in order of time. Ties are settled by what the records say, with the latest issue
// last, so that the order of the files doesn't matter.
pub fn in_order(take records: List<Record>) -> List<Record> {
  claim is_in_order(result)
  claim is_permutation(result, old records)

  var ordered = records
  ordered.sort_by(
    record => (
      record.epoch().micros(),
      record.set.set_number,
      record.set.first.trim_end(),
      record.set.second,
    )
  )
  ordered
}

pub spec fn is_in_order(records: [Record]) -> Bool {
  every late in 0..records.size {
    every early in 0..late { records[early].epoch() <= records[late].epoch() }
  }
}

pub fn Record.repeats(self, other: Record) -> Bool {
  @set.first.trim_end() == other.set.first.trim_end()
    and @set.second.trim_end() == other.set.second.trim_end()
}

// Writes records back as an archive.
pub fn text_of(records: [Record]) -> List<u8> {
  claim result == lines_of(records)

  var text = List<u8>()
  for record in records {
    if record.title is some(title) {
      text.extend(title)
      text.push('\n')
    }

    text.extend(record.set.first)
    text.push('\n')
    text.extend(record.set.second)
    text.push('\n')
  }

  text
}

spec fn lines_of(records: [Record]) -> [u8] {
  last = records.last() else return []
  before = lines_of(records[..records.size - 1])
  titled = if last.title is some(title) { before + title + ['\n'] } else { before }
  titled + last.set.first + ['\n'] + last.set.second + ['\n']
}
