import ./shifts { Trend, Turn }

fn day(count: Int) -> Moment { Moment.epoch() + 24h * count }

// The verdicts on shifts in days 10 to 16, 20 to 26 and so on, against one row. Each shift is `f`
// for faster or `s` for slower, with `?` after it if it's disputed.
fn verdicts(kinds: Str, trend: Trend?, start: Int, end: Int) -> Text {
  words = kinds.words().list()
  found = List.filled_by(words.size, at => {
    turn = Turn {
      trend: if words[at].starts_with("f") { :faster } else { :slower },
      first: 0,
      last: 0,
    }

    shift = Shift {
      turn,
      old_ratio: 0.0,
      new_ratio: 0.0,
      start: day(10 * at + 10),
      end: day(10 * at + 16),
    }

    Candidate { shift, is_disputed: words[at].ends_with("?") }
  })

  log: List<Maneuver> = [Maneuver { line: 2, start: day(start), end: day(end), decay: trend }]
  List.filled_by(found.size, at => judge(found, at, log).verdict.label).join(" ")
}

test verdicts {
  "f", :faster, 9, 9        => "unexpected"
  "f", :faster, 0, 10       => "planned"
  "f", :faster, 16, 99      => "planned"
  "f", :faster, 17, 99      => "unexpected"
  "f", :slower, 12, 12      => "unexpected"
  "f", none, 12, 12         => "unexpected"
  "s f f", :faster, 0, 32   => "unexpected planned unexpected"
  "f? f", :faster, 0, 99    => "disputed planned"
  "f s", :faster, 12, 19    => "planned unexpected"
  "f s", :faster, 12, 20    => "planned planned"
  "s f", :slower, 12, 26    => "planned planned"
  "f s", :faster, 12, 27    => "planned unexpected"
  "f s", :faster, 17, 22    => "unexpected unexpected"
  "f s s", :faster, 12, 32  => "planned unexpected unexpected"
  "f f s", :faster, 12, 32  => "planned unexpected unexpected"
  "f s? s", :faster, 12, 32 => "planned disputed planned"
  "f? s", :faster, 12, 22   => "disputed unexpected"
}
