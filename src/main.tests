// These tests run the real main on a simulated machine.
import csv
import time
import server/scenarios { CommandResult, read_file, run_command, write_file }
import /test/sky

fn with_tool(scene: fn()) { scenarios.run(main, autostart: false, scene) }

fn refusal(exit_code: u8, message: Str) -> CommandResult {
  CommandResult { exit_code, stderr: "tle-sift: {message}\n" }
}

fn column(name: Str, sheet: Str = "changes") -> List<Text> {
  rows = csv.rows(read_file("o/{sheet}.csv") else panic("it was written"), ',')
  at = rows[0].find(name) else panic("that's a column")
  rows[1..].map(row => row[at])
}

const cases = embed "../test/cases/"

fn case_file(name: Str) -> Text {
  file = cases.first_where(each => each.0 == name) else panic("that's a case")
  file.1.utf8_lossy()
}

// Sifts the saved case's archive. Any neighbor's archive that it has is in `b`, and any log in
// `log`, for the arguments to name.
fn run_case(name: Str, arguments: Str = "") -> CommandResult {
  for (suffix, file) in [(".tle", "a"), ("-neighbor.tle", "b"), (".csv", "log")] {
    if cases.any(each => each.0 == "{name}{suffix}") {
      write_file(file, case_file("{name}{suffix}"))
    }
  }

  run_command("a -o o {arguments}".trim())
}

// Compares the whole summary with the saved one.
fn expect_case(name: Str, arguments: Str = "") {
  expect run_case(name, arguments) == CommandResult { stdout: case_file("{name}.txt") }
}

// --- The command line and the files ---

test "writes the cleaned history, the changes and what was set aside" with scenarios {
  var satellite = sky.Satellite { ..sky.launch(1), noise: 0.0, decay: 0.0 }
  var other = satellite.neighbor()
  early = satellite.records(10).replace("\n", " \r\n")
  stray = satellite.stray(higher: 3.0)
  stray_epoch = sky.moment(satellite.day)
  middle = satellite.records(10)
  satellite.altitude += 1.5
  late = satellite.records(10)

  with_tool(() => {
    write_file("a", "{stray}{late}# the end of the tape\n{other.record()}")
    write_file("b", "0 LARK\n{early}{middle}{stray.replace("999", "998")}")
    expect run_command("a b --out o").exit_code == 0
    expect read_file("o/cleaned.tle") == "0 LARK\n{early}{middle}{late}"
    expect read_file("o/changes.csv") == """
      window_start,window_end,verdict,changed,altitude_km,inclination_deg,eccentricity,node_deg,position_jump_deg,record_before,record_after,log_lines,caution
      2019-01-11T03:46:02.171712Z,2019-01-11T13:43:00.054624Z,unchecked,altitude,1.500,0.0000,0.0000000,-0.0001,,b:40,a:3,,

      """
    expect read_file("o/set-aside.csv") == """
      file,line,epoch,reason,detail
      a,1,{time.Timestamp.of(stray_epoch).format_fixed(6)},stray,it doesn't fit the records around it
      a,23,,damaged,it's neither an element line nor a title
      a,24,2019-01-01T00:00:00.000000Z,other-satellite,it's a record of satellite 44002
      b,42,,damaged,the check digit of line 1 is wrong

      """
    expect read_file("o/decay.csv") == "reference,week,lost_km,scaled_km,ratio\n"
  })
}

const example_archive: [u8] = embed "../example/archive.tle"
const example_log: [u8] = embed "../example/maneuvers.csv"
const example_summary: [u8] = embed "../example/summary.txt"

// The simulated satellite was raised by 1.2 km on January 13 at 17:08, and fell by 0.65 km on
// February 3 at 07:56.
test "summarizes the example" with scenarios {
  with_tool(() => {
    write_file("a", example_archive)
    write_file("log", example_log)
    expect run_command("a -m log -o o") == CommandResult { stdout: example_summary.utf8_lossy() }
  })
}

test "sifts the satellite that's asked for, or else the one with most of the records"
    with scenarios {
  var satellite = sky.launch(1)
  var other = satellite.neighbor()
  (own, others) = (satellite.records(5), other.records(5))
  with_tool(() => {
    write_file("a", own + others)
    expect run_command("a -o o")
      == refusal(1, "no satellite has most of the records, so choose one with --satellite")
    expect run_command("a -o o -s 7")
      == refusal(1, "the archive has no valid record of satellite 7")
    expect read_file("o/cleaned.tle") is none
    expect run_command("a -o o -s 44002").exit_code == 0 and read_file("o/cleaned.tle") == others
  })
}

test "nothing is written if two archives' satellites have as many records" with scenarios {
  with_tool(() => {
    expect run_case("no-majority", "b")
      == refusal(1, "no satellite has most of the records, so choose one with --satellite")
    for output in Output.all { expect read_file("o/{output.file_name}") is none }
  })
}

test "never overwrites its evidence" with scenarios {
  var satellite = sky.launch(1)
  text = satellite.records(5) + "junk\n"
  name = each("cleaned.tle", "changes.csv", "set-aside.csv", "decay.csv")
  with_tool(() => {
    write_file(name, text)
    expect run_command("{name} -o .")
      == refusal(2, "{name} would be overwritten, so choose another --out")
    expect read_file(name) == text

    write_file("a", text)
    expect run_command("a {name} a -o .").exit_code == 2 and read_file(name) == text

    write_file(name, "start\n")
    expect run_command("a -m {name} -o .").exit_code == 2 and read_file(name) == "start\n"
  })
}

test "says why it can't run" with scenarios {
  var satellite = sky.launch(1)
  text = satellite.records(5)
  with_tool(() => {
    write_file("a", text)
    write_file("empty", "")
    write_file("half", text[..70])
    expect run_command("x -o o") == refusal(2, `"x": no such file or folder`)
    expect run_command("empty -o o") == refusal(1, "the archive is empty")
    expect run_command("half -o o") == refusal(
      1,
      "the archive has no valid record (half, line 1: a line 1 has no line 2 after it)",
    )
    write_file("log", "start\n2019-01-01\nsoon\n")
    expect run_command("a -o o -m log")
      == refusal(2, "log, line 3: start isn't a time such as 2021-03-04 or 2021-03-04T05:06:07Z")
    expect run_command("a -o empty").exit_code == 3
    for wrong in ["a", "-o o", "a -o o --persist 1", "a -o o --tolerance 0", "a -o o -s ISS"] {
      expect run_command(wrong).exit_code == 2
    }
  })
}

test "--persist and --tolerance decide what counts as a change" with scenarios {
  (options, changes) =
    each(("", 1), (" --persist 4", 1), (" --persist 5", 0), (" --tolerance 100", 0))
  var satellite = sky.launch(1)
  var text = satellite.records(20)
  satellite.altitude += 1.0
  text += satellite.records(4)
  with_tool(() => {
    write_file("a", text)
    expect run_command("a -o o{options}").exit_code == 0 and column("verdict").size == changes
  })
}

// --- What's kept, and what's set aside ---

test "set-aside.csv gives each record its own reason" with scenarios {
  var satellite = sky.launch(1)
  var other = satellite.neighbor()
  var text = satellite.records(20)
  text += satellite.stray(higher: 2.0)
  text += satellite.records(10)
  text += satellite.records(1).repeat(2)
  satellite.coast(0.0001)
  text += satellite.record()
  text += satellite.records(10)
  text += satellite.records_of(edit other, 3)
  text += satellite.records(10)
  text += satellite.stray(higher: 0.5)
  satellite.altitude += 1.0
  text += satellite.records(20)
  text += satellite.stray(higher: 2.0)
  with_tool(() => {
    write_file("a", text)
    expect run_command("a -o o").exit_code == 0
    expect column("line", "set-aside") == ["41", "63", "65", "89", "91", "93", "115", "157"]
    expect column("reason", "set-aside") == [
      "stray", "superseded", "duplicate", "mix-up", "mix-up", "mix-up", "unsettled", "unconfirmed",
    ]
  })
}

test "the summary counts the records that are set aside, by reason" with scenarios {
  with_tool(() => {
    expect_case("each-reason", "-m log")
    expect column("line", "set-aside") == ["31", "61", "63", "65", "67"]
    expect column("reason", "set-aside")
      == ["unsettled", "unconfirmed", "unconfirmed", "duplicate", "superseded"]
  })
}

test "a tab in line 2 is damage" with scenarios {
  with_tool(() => {
    expect_case("tab-in-line-2")
    expect column("line", "set-aside") == ["11"] and column("reason", "set-aside") == ["damaged"]
  })
}

// What may come next in an archive.
type Piece =
  | records
  | stray
  | burn
  | repeat
  | neighbor
  | miscopied
  | first_line
  | second_line
  | junk

type Pieces = List<Piece> where it.size <= 14

test "each record of each file is in just one of the results" (pieces: Pieces) with scenarios {
  var satellite = sky.launch(1)
  var other = satellite.neighbor()
  var texts = [satellite.records(3), ""]
  for at, piece in pieces {
    texts[at % 2] += match piece {
      :records => satellite.records(3)
      :stray => satellite.stray(higher: 2.0)
      :burn => {
        satellite.altitude += 1.0
        "\n"
      }
      :repeat => texts[0][..140]
      :neighbor => other.records(1)
      :miscopied => satellite.records(1).replace("62000-4", "63000-4")
      :first_line => satellite.records(1)[..70] + "# lost\n"
      :second_line => satellite.records(1)[70..]
      :junk => "# the end of a tape\n"
    }
  }

  with_tool(() => {
    write_file("0", texts[0])
    write_file("1", texts[1])
    expect run_command("0 1 -s 44001 -o o").exit_code == 0

    (files, numbers) = (column("file", "set-aside"), column("line", "set-aside"))
    var listed = List.filled_by(files.size, at => "{files[at]}:{numbers[at]}"), kept = List<Text>()
    for file, text in texts {
      lines = text.lines()
      for at, line in lines {
        if line.is_empty()
            or (line.starts_with("2") and at > 0 and lines[at - 1].starts_with("1")) {
          continue
        }

        if listed.find("{file}:{at + 1}") is some(row) {
          listed.remove(row)
        } else {
          kept.push("{line}\n{lines[at + 1]}\n")
        }
      }
    }

    // These records first differ in their epochs, so their text sorts in order of time.
    expect listed.is_empty() and read_file("o/cleaned.tle") == kept.sorted().join("")
  })
}

// --- Gaps, mix-ups and burns ---

test "beside a gap, one bad record is a stray and a real change keeps its window" with scenarios {
  (name, options, has_stray, changes) = each(
    ("low-before-gap", "-m log", true, 0),
    ("position-after-gap", "", true, 0),
    ("altitude-after-gap", "-m log", true, 0),
    ("stray-then-burn", "-m log", true, 1),
    ("burn-confirmed-across-gap", "-m log", false, 1),
    ("burn-shown-before-gap", "-m log", false, 1),
  )
  text = case_file("{name}.tle")
  record_at_25 = text.lines()[24..26].join("\n") + "\n"
  with_tool(() => {
    expect_case(name, options)
    expect column("verdict").size == changes
    if has_stray {
      expect column("line", "set-aside") == ["25"] and column("reason", "set-aside") == ["stray"]
      expect read_file("o/cleaned.tle") == text.replace(record_at_25, "")
    } else {
      expect read_file("o/cleaned.tle") == text
    }
  })
}

test "noise beside a gap isn't a turn" with scenarios {
  with_tool(() => expect_case("noise-beside-gap"))
}

test "a brief mix-up is set aside without the neighbor's records" with scenarios {
  with_tool(() => expect_case("brief-mix-up"))
}

test "a change onto a neighbor's orbit has a caution" with scenarios {
  var satellite = sky.launch(1)
  var text = satellite.records(60)
  var other = satellite.neighbor(higher: 1.0, ahead: 0.0)
  text += other.record()
  text += satellite.records_of(edit other, 30)
  with_tool(() => {
    write_file("a", text)
    expect run_command("a -o o").exit_code == 0
    expect column("caution") == ["satellite 44002 was already on the new orbit"]
  })
}

test "a neighbor that decays faster doesn't hide a drop" with scenarios {
  with_tool(() => expect_case("faster-neighbor", "b -m log -s 43111"))
}

test "burns that show within --lag aren't a mix-up, with a log or without" with scenarios {
  with_tool(() => {
    expect_case("late-burns", "-m log --lag 72h")
    expect run_case("late-burns", "--lag 72h").exit_code == 0
    expect column("altitude_km") == ["-2.000", "10.000"]
  })
}

test "a drop that's partly made good three records later is two changes" with scenarios {
  with_tool(() => expect_case("partly-made-good", each("-m log", "-m log --persist 2")))
}

test "thirty frequent rises don't hide a drop after them" with scenarios {
  with_tool(() => expect_case("frequent-burns", "-m log"))
}

// --- The answer and its warnings ---

test "the answer says what's in doubt" with scenarios {
  (name, options) = each(
    ("jump-then-drop", "-m log"),
    ("restless-end", ""),
    ("too-few-records", "--persist 5"),
    ("wild-positions", ""),
  )
  with_tool(() => expect_case(name, options))
}

test "a history of under 48 hours doesn't get the all-clear" with scenarios {
  with_tool(() => expect_case("very-short"))
}

test "a steep fall at the end gets a warning, and a step there doesn't" with scenarios {
  (name, verdicts) = each(("fall-at-end", ""), ("planned-drop-at-end", "planned"))
  with_tool(() => {
    expect_case(name, "-m log")
    expect column("verdict").join(" ") == verdicts
    expect read_file("o/cleaned.tle") == case_file("{name}.tle")
  })
}

test "the answer names the ends that a trade hides, but no brief or inner mix-up" with scenarios {
  name = each("trade-hides-ends", "mix-ups-hide-no-end")
  with_tool(() => {
    expect_case(name, "b -s 43111 -m log")
    expect column("verdict") == []
  })
}

// --- Changes against the log ---

test "compares each change with this satellite's maneuvers" with scenarios {
  var satellite = sky.launch(1), text = "", burns = List<Moment>()
  for _ in 0..5 {
    text += satellite.records(12)
    burns.push(sky.moment(satellite.day))
    satellite.altitude += 1.0
  }

  log = """
    start,satellite,altitude_km
    {burns[0] + 1h},44001,1
    {burns[1] + 1h},44002,1
    {burns[2] + 1h},,-1
    {burns[3] - 5h},,
    """
  with_tool(() => {
    write_file("a", text)
    write_file("log", log)
    expect run_command("a -m log -o o").exit_code == 0
    expect column("verdict") == ["planned", "unexpected", "not-as-planned", "planned"]
    expect column("log_lines") == ["2", "", "4", "5"]
    expect run_command("a -m log -o o --lag 4h").exit_code == 0
    expect column("verdict") == ["planned", "unexpected", "not-as-planned", "unexpected"]
  })
}

test "another satellite's row isn't listed as unseen, and one outside the history is"
    with scenarios {
  with_tool(() => expect_case("rows-of-no-change", "-m log"))
}

test "a campaign's rises are added up, apart from its drops" with scenarios {
  (name, verdicts) = each(
    ("campaign-exceeded", "planned not-as-planned not-as-planned"),
    ("drop-in-campaign", "planned planned planned"),
  )
  with_tool(() => {
    expect_case(name, "-m log")
    expect column("verdict").join(" ") == verdicts
  })
}

test "a planned rise excuses a slight turn, and only a row with no size excuses more"
    with scenarios {
  with_tool(() => {
    expect_case("turns", "-m log")
    expect column("verdict") == ["planned", "planned", "not-as-planned", "not-as-planned"]
  })
}

test "a row that fills decay only explains a change if it has an altitude too" with scenarios {
  (altitude, verdict) = each(("", "unexpected"), ("1", "planned"))
  var satellite = sky.launch(1)
  var text = satellite.records(12)
  burn = sky.moment(satellite.day)
  satellite.altitude += 1.0
  text += satellite.records(12)
  with_tool(() => {
    write_file("a", text)
    write_file("log", "start,decay,altitude_km\n{burn + 1h},slower,{altitude}\n")
    summary = run_command("a -m log -o o").stdout
    expect column("verdict") == [verdict] and summary.count(", decay slower\n") == 1
    expect summary.contains("with no change seen") == (verdict == "unexpected")
  })
}

test "a row with an unknown decay stops the run" with scenarios {
  with_tool(() => {
    expect run_case("unreadable-decay", "b --reference 43112 -m log")
      == refusal(2, "log, line 3: decay isn't faster or slower")
    expect read_file("o/decay.csv") is none
  })
}

// --- References and shifts in decay ---

test "a reference's records don't count in choosing the satellite" with scenarios {
  var satellite = sky.launch(1)
  var other = satellite.neighbor()
  (own, others) = (satellite.records(5), other.records(9))
  with_tool(() => {
    write_file("a", own + others)
    expect run_command("a -o o --reference 44001 --reference 44002")
      == refusal(1, "no satellite has most of the records, so choose one with --satellite")
    expect run_command("a -o o -s 44002 --reference 044002")
      == refusal(2, "satellite 44002 can't be its own --reference")
    expect run_command("a -o o --reference ISS").exit_code == 2
    expect read_file("o/cleaned.tle") is none
    expect run_command("a -o o --reference 44002").exit_code == 0
    expect read_file("o/cleaned.tle") == own
  })
}

test "a reference has to have a valid record" with scenarios {
  with_tool(() => {
    expect run_case("missing-reference", "b --reference 43119")
      == refusal(1, "the archive has no valid record of satellite 43119")
    expect read_file("o/cleaned.tle") is none
  })
}

test "the summary has a section for each reference" with scenarios {
  (name, options) = each(
    ("drag-quadruples", "--reference 43112"),
    ("shared-drag", "--reference 43112 -m log"),
    ("shift-at-a-burn", "--reference 43112 -m log"),
    ("high-drag-spell", "--reference 43112 -m log"),
    ("reference-tumbles", "-s 43111 --reference 43112 --reference 43113 -m log"),
    ("too-few-weeks", "--reference 43113 --reference 43112"),
  )
  with_tool(() => expect_case(name, "b {options}"))
}

test "a row excuses a shift unless it's another satellite's, and isn't unseen if it does"
    with scenarios {
  (satellite, is_planned) = each(("", true), ("43111", true), ("43112", false))
  with_tool(() => {
    write_file("plans", "start,satellite,decay,altitude_km\n2018-07-05,{satellite},faster,1\n")
    summary = run_case("drag-quadruples", "b --reference 43112 -m plans").stdout
    expect summary.contains("  planned  ") == is_planned
    expect summary.contains("\nFirst unexpected shift") == not is_planned
    expect not summary.contains("with no change seen")
  })
}

test "decay.csv has a row for each week" with scenarios {
  with_tool(() => {
    expect run_case("drag-quadruples", "b --reference 43112").exit_code == 0
    rows = (read_file("o/decay.csv") else "").lines().map(line => copy line)
    expect rows.size == 1 + 10 and rows[1] == "43112,2018-06-04,0.158,0.154,1.02"
  })
}

test "decay.csv goes by reference as named, once each, and then by week" with scenarios {
  var satellite = sky.launch(1)
  var near = satellite.neighbor()
  var far = near.neighbor(ahead: 90.0)
  text = satellite.records(26) + near.records(26) + far.records(26)
  with_tool(() => {
    write_file("a", text)
    expect run_command("a -o o --reference 44003 --reference 44002 --reference 044003").exit_code
      == 0
    expect column("reference", "decay") == ["44003", "44003", "44002", "44002"]
    expect column("week", "decay") == ["2018-12-31", "2019-01-07", "2018-12-31", "2019-01-07"]
  })
}

// --- Starting at a date ---

test "--since starts the review at a time" with scenarios {
  (name, since, options) = each(
    ("since-a-date", "2018-06-13", "-m log"),
    ("since-with-plans", "2018-06-13 06:00", "-m log"),
    ("since-a-record", "2018-06-11T12:00:00Z", "b"),
    ("since-before-launch", "2018-01-01", ""),
    ("since-a-shift", "2018-08-13", "b --reference 43112"),
  )
  with_tool(() => expect_case(name, "--since '{since}' {options}"))
}

test "the files start at --since too" with scenarios {
  with_tool(() => {
    expect run_case("since-a-date", "-m log --since 2018-06-13").exit_code == 0
    expect read_file("o/cleaned.tle") == case_file("since-a-date.tle")[23 * 140..]
    expect column("record_before") == ["a:87"] and column("record_after") == ["a:89"]
    expect column("line", "set-aside") == List.filled_by(23, at => "{2 * at + 1}")
    expect column("reason", "set-aside").all(reason => reason == "too-early")

    expect run_case("since-a-shift", "b --reference 43112 --since 2018-08-13").exit_code == 0
    expect column("week", "decay").size == 10 and column("week", "decay")[0] == "2018-08-13"
  })
}

test "the satellite is chosen from all the records, however early" with scenarios {
  var satellite = sky.launch(1)
  var other = satellite.neighbor()
  other.coast(10.0)
  text = satellite.records(30) + other.records(25)
  with_tool(() => {
    write_file("a", text)
    expect run_command("a -o o --since 2019-01-12").stdout.starts_with("Satellite 44001: ")
  })
}

test "--since has to be a time, with a record to keep from then on" with scenarios {
  with_tool(() => {
    expect run_case("since-too-late", "--since 2018-07-01")
      == refusal(1, "no record of satellite 43111 from --since on can be kept")
    for wrong in ["2018-06-31", "", "2018", "soon", "2018-06-02 6:00", "2018-06-02T24:30"] {
      result = run_case("since-too-late", "--since '{wrong}'")
      expect result.exit_code == 2 and result.stdout == "" and result.stderr.contains("--since")
    }

    for output in Output.all { expect read_file("o/{output.file_name}") is none }
  })
}

test "--since doesn't silence the warning of a final fall" with scenarios {
  with_tool(() => expect_case("since-before-a-fall", "--since 2018-07-27"))
}

test "a change from before --since still counts in its campaign's sum" with scenarios {
  with_tool(() => {
    expect run_case("campaign-exceeded", "-m log --since 2018-06-12").exit_code == 0
    expect column("verdict") == ["not-as-planned", "not-as-planned"]
  })
}

test "a row from before --since explains a later change, unless an earlier one used it up"
    with scenarios {
  (first_burn, verdict) = each((0.0, "planned"), (1.0, "unexpected"))
  var satellite = sky.launch(1)
  var text = satellite.records(20)
  burn = sky.moment(satellite.day) + 1h
  satellite.altitude += first_burn
  text += satellite.records(4)
  since = sky.moment(satellite.day)
  satellite.altitude += 1.0
  text += satellite.records(20)
  with_tool(() => {
    write_file("a", text)
    write_file("log", "start,altitude_km\n{burn},1\n")
    expect run_command("a -m log -o o --lag 96h --since {since}").exit_code == 0
    expect column("verdict") == [verdict]
  })
}

// The case has a change on June 5, and none after it until June 23.
test "a row isn't listed as unseen if it ended before --since, or explains an earlier change"
    with scenarios {
  (row, is_listed) = each(
    ("2018-06-12,", false),
    ("2018-06-10,2018-06-12 23:59:59", false),
    ("2018-06-10,2018-06-13 00:00", true),
    ("2018-06-13,", true),
    ("2018-06-04,2018-06-14", false),
  )
  with_tool(() => {
    write_file("plans", "start,end\n{row}\n")
    result = run_case("since-a-date", "-m plans --since 2018-06-13")
    expect result.exit_code == 0 and result.stdout.contains("with no change seen") == is_listed
  })
}

// The spell runs from July 5 to August 9, and the weeks from each of these dates miss its start.
test "the return from a spell that began before --since is planned, if the spell was"
    with scenarios {
  since = each("2018-06-20", "2018-07-09", "2018-07-23")
  (start, verdict) = each(("2018-07-05", "planned   "), ("2018-07-20", "unexpected"))
  with_tool(() => {
    write_file("plans", "start,end,decay\n{start},2018-08-09,faster\n")
    summary = run_case("high-drag-spell", "b --reference 43112 -m plans --since {since}").stdout
    expect summary.contains("  {verdict}      slower, ratio 2.99 to 1.00\n")
    expect not summary.contains("faster, ratio")
  })
}
