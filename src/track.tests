fn daily(count: Int) -> List<Moment> { List.filled_by(count, day => Moment.epoch() + 24h * day) }

// Each letter is a day's record, and equal letters agree. A dot shows a record that's left out, and
// a bar shows a step.
fn sketch(letters: Str, persist: Persist) -> Text {
  stretches = follow(daily(letters.size), persist, (a, b) => letters[a] == letters[b])
  var text = ""
  for at, letter in letters.bytes {
    if stretches.any(stretch => stretch[0] == at) and stretches[0][0] != at { text += "|" }
    text += if stretches.any(stretch => stretch.has(at)) { "{Char(letter)}" } else { "." }
  }

  text
}

test sketch {
  "", 3                          => ""
  "a", 3                         => "a"
  "aaaxaaa", 3                   => "aaa.aaa"
  "xaaaay", 2                    => ".aaaa."
  "aaabbb", 3                    => "aaa|bbb"
  "aaaabb", 3                    => "aaaa.."
  "aaaabb", 2                    => "aaaa|bb"
  "aaaxybbzb", 3                 => "aaa..|bb.b"
  "aaababbabaaa", 3              => "aaa.a..a.aaa"
  "aaaabbb", 9223372036854775807 => "aaaa..."
}

test "a stray that's issued again and again is still one stray" {
  epochs = daily(4) + List.filled_by(5, second => Moment.epoch() + 100h + 1s * second)
  expect follow(epochs, 2, (a, b) => (a < 4) == (b < 4)) == [[0, 1, 2, 3]]
}

test "the track is picked up again after a long run of nonsense" {
  is_sound = (List.filled(5, true) + List.filled(500, false)) + List.filled(5, true)
  expect follow(daily(510), 3, (a, b) => is_sound[a] and is_sound[b])
    == [[0, 1, 2, 3, 4, 505, 506, 507, 508, 509]]
}

test "a chain goes on from the last link, and passes over what doesn't follow" {
  expect chain(0, [1, 5, 2, 4, 3], (last, at) => at == last + 1) == [1, 2, 3]
  expect chain(5, between(1, 5).reversed(), (last, at) => at == last - 1) == [4, 3, 2]
}

type Level = Int where 0 <= it <= 6
type Levels = List<Level> where it.size <= 10

test "no other choice of records scores better, and every stretch persists" (levels: Levels) {
  persist = each(2, 3)
  stretches = follow(daily(levels.size), persist, (a, b) => (levels[a] - levels[b]).abs() <= 1)
  expect stretches.size <= 1 or stretches.all(stretch => stretch.size >= persist)

  var best = 0
  for choice in 0..(1 << levels.size) {
    var chosen = List<Int>()
    for at, level in levels {
      if ((choice >> at) & 1) == 1 { chosen.push(level) }
    }

    var score = 2 * chosen.size
    for at in 1..chosen.size {
      if (chosen[at] - chosen[at - 1]).abs() > 1 { score -= 2 * persist - 1 }
    }

    best = max(best, score)
  }

  expect 2 * stretches.sum(stretch => stretch.size) - max(stretches.size - 1, 0) * (2 * persist - 1)
    == best
}
