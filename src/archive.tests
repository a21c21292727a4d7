// The lines that an archive may be made of. The two records are published ones.
table Piece       | text: Str {
  iss_first       | "1 25544U 98067A   08264.51782528 -.00002182  00000-0 -11606-4 0  2927"
  iss_second      | "2 25544  51.6416 247.4627 0006703 130.5360 325.0288 15.72125391563537"
  iss_miscopied   | "2 25544  51.6416 247.4627 0006703 130.5360 325.0288 15.72125392563537"
  vanguard_first  | "1 00005U 58002B   00179.78495062  .00000023  00000-0  28098-4 0  4753"
  vanguard_second | "2 00005  34.2682 348.7242 1859667 331.7664  19.3264 10.82419157413667  "
  title           | "ISS (ZARYA)             "
  comment         | "# copied from tape"
  blank           | ""
}

fn joined(pieces: [Piece], ending: Str) -> Text { pieces.map(p => "{p.text}{ending}").join("") }

test "finds exactly the matching pairs, and accounts for every other line" (pieces: List<Piece>) {
  ending = each("\n", "\r\n")
  text = joined(pieces, ending)
  archive = read("a", text)

  filled = pieces.filter(piece => piece != :blank)
  var expected = List<Piece>()
  for at in 1..filled.size {
    if (filled[at - 1], filled[at]) is (:iss_first, :iss_second)
        | (:vanguard_first, :vanguard_second) {
      if filled.get(at - 2) == :title { expected.push(:title) }
      expected.extend(filled[at - 1..at + 1])
    }
  }

  expect text_of(archive.records) == joined(expected, ending).bytes

  pairs = archive.records.size + archive.rejects.count(reject => reject.damage is :bad_pair(_))
  lone = archive.rejects.count(reject => reject.damage is :no_first_line | :no_second_line)
  expect 2 * pairs + lone == filled.count(piece => piece is not :title | :comment)
}

test "a lost line costs one record, and each reject has its line" {
  text = joined(
    [
      :comment,
      :iss_first,
      :blank,
      :title,
      :iss_first,
      :iss_second,
      :vanguard_second,
      :iss_first,
      :iss_miscopied,
    ],
    "\n",
  )
  archive = read("a", text)
  expect archive.records.map(record => record.place.line) == [5]
  expect archive.rejects.map(reject => (reject.place.line, reject.damage)) == [
    (1, :not_an_element_line),
    (2, :no_second_line),
    (7, :no_first_line),
    (8, :bad_pair(:second_check_digit)),
  ]
}

test "a byte-order mark and a missing last line feed do no harm" {
  text = joined([:iss_first, :iss_second], "\n")
  marked = "\u{feff}{text.trim_end()}"
  expect text_of(read("a", marked).records) == text.bytes
}

test "orders records by time" {
  text = joined([:iss_first, :iss_second, :vanguard_first, :vanguard_second], "\n")
  expect in_order(read("a", text).records).map(record => record.set.satellite) == [5, 25544]
}
