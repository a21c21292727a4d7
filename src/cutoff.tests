import /test/sifter { sifted }
import /test/sky
import ./archive

fn reasons(cut: History) -> Text {
  var totals = Map<Text, Int>()
  for each in cut.set_aside { totals.increment(each.reason.label()) }
  totals.map((label, count) => "{count} {label}").join(", ")
}

test "a record at exactly that time isn't early" {
  var satellite = sky.launch(1)
  text = satellite.records(10)
  uncut = sifted(text)
  (at, after, kept) =
    each((0, -24h, 10), (0, 0s, 10), (4, -1us, 6), (4, 0s, 6), (4, 1us, 5), (9, 0s, 1), (9, 1us, 0))
  cut = start_at(uncut, uncut.kept[at].epoch() + after)
  expect cut.map(each => archive.text_of(each.kept).utf8_lossy())
    == if kept == 0 { none } else { copy text.last_bytes(140 * kept) }
}

test "early strays and duplicates are too early, and later ones keep their reasons" {
  var satellite = sky.launch(1), text = ""
  for _ in 0..2 {
    text += satellite.records(10)
    text += satellite.stray(higher: 2.0)
    text += satellite.records(1).repeat(2)
  }

  text += satellite.records(10)
  uncut = sifted(text)
  expect start_at(uncut, uncut.kept[15].epoch()) is some(cut)
    and reasons(cut) == "17 too-early, 1 stray, 1 duplicate"
}

test "a stray isn't kept for being the first record, or the only one" {
  var satellite = sky.launch(1)
  var text = satellite.records(20)
  since = sky.moment(satellite.day) + 1s
  text += satellite.stray(higher: 2.0)
  expect start_at(sifted(text), since) is none

  text += satellite.records(1)
  expect start_at(sifted(text), since) is some(cut) and reasons(cut) == "20 too-early, 1 stray"
}

// The change is between the records at 19 and 20.
test "a change stays, between two kept records, until its window is over" {
  var satellite = sky.launch(1)
  var text = satellite.records(20)
  satellite.altitude -= 1.0
  text += satellite.records(20)
  uncut = sifted(text)
  (at, after, first, has_change) = each(
    (18, 0s, 18, true),
    (19, 0s, 19, true),
    (19, 1us, 19, true),
    (20, -1us, 19, true),
    (20, 0s, 20, false),
    (20, 1us, 21, false),
  )
  cut = start_at(uncut, uncut.kept[at].epoch() + after) else panic("later records are kept")
  expect archive.text_of(cut.kept) == text.bytes[140 * first..]
  expect reasons(cut) == "{first} too-early"
  expect cut.changes.map(change => first + change.at) == if has_change { [20] } else { [] }
}
