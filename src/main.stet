// The command line and the files. Nothing else in the program does any input or output.
import cli
import io
import system
import ./archive
import ./findings { File, Findings, Subjects }
import ./maneuvers { Maneuver }
import ./report
import ./settings { Lag, Persist, Settings, Tolerance }
import ./sheets
import ./tle

// Only `run` writes, and only in the ways that its claims cover.
claim never uses files except [files.read, io.make_folders, io.save]
claim never uses io.save except [run]

// Separates a satellite's lasting orbit changes from bad records and mix-ups with its neighbors.
data Options {
  archives: Archives,  // files of two-line element sets, in any order
  out: cli.File,  // the folder for cleaned.tle, changes.csv, set-aside.csv and decay.csv
  maneuvers: cli.File?,  // the operators' log, as CSV: start,end,satellite,altitude_km,decay,note
  lag: Lag = settings.default_lag,  // how late a maneuver may show in the records
  satellite: SatelliteNumber?,  // the one to sift, if not the one with most of the records
  references: List<SatelliteNumber>,  // a nearby satellite to compare decay with
  since: Time?,  // start the review at this date or time, in UTC
  persist: Persist = settings.default_persist,  // how many records a new orbit has to hold for
  // multiplies how far a record may be from the ordinary drift
  tolerance: Tolerance = settings.default_tolerance,
}

Options is cli.Cli {
  archives as "ARCHIVE",
  out as "-o --out FOLDER",
  maneuvers as "-m --maneuvers LOG",
  satellite as "-s --satellite NUMBER",
  references as "--reference NUMBER",
  since as "--since TIME",
  persist as "--persist RECORDS",
  tolerance as "--tolerance FACTOR"
}

type Archives = List<cli.File> where it.size > 0, "name at least one"
type SatelliteNumber = Text where tle.satellite_number(it) is not none, "isn't a catalog number"

type Time = Text
  where maneuvers.span(it) is not none, "isn't a time such as 2021-03-04 or 2021-03-04T05:06:07Z"

// The ways that a run can fail. Each one holds the message for the user.
type Failure = nothing_to_sift(Text) | bad_input(Text) | write_failed(Text)

table Output | file_name: Str {
  cleaned    | "cleaned.tle"
  changes    | "changes.csv"
  set_aside  | "set-aside.csv"
  decay      | "decay.csv"
}

fn Output.path(self, folder: cli.File) -> Path { "{folder.path()}/{@file_name}" }

fn Output.contents(self, found: Findings) -> List<u8> {
  match self {
    :cleaned => archive.text_of(found.reviewed.kept)
    :changes => sheets.changes(found).into_bytes()
    :set_aside => sheets.set_aside(found).into_bytes()
    :decay => sheets.decay(found).into_bytes()
  }
}

fn Options.subjects(self) -> Subjects {
  wanted = @satellite.map(text => catalog_number(text))
  references = Set.of(@references.map(text => catalog_number(text))).keys()
  if wanted is some(satellite) and references.has(satellite) {
    fail Failure.bad_input("satellite {satellite} can't be its own --reference")
  }

  Subjects { wanted, references }
}

fn Options.settings(self) -> Settings {
  Settings { persist: @persist, tolerance: @tolerance, lag: @lag }
}

fn catalog_number(text: SatelliteNumber) -> Int {
  tle.satellite_number(text) else panic("its type says that it's one")
}

fn first_moment(text: Time) -> Moment {
  (maneuvers.span(text) else panic("its type says that it's one")).0
}

fn load(file: cli.File) -> File {
  contents = io.reader(file.path()).read_all() catch e { fail Failure.bad_input("{e}") }
  File { name: file.text(), contents }
}

fn load_log(file: cli.File) -> List<Maneuver> {
  contents = load(file).contents
  maneuvers.read(contents) catch e {
    fail Failure.bad_input("{file.text()}, line {e.line}: {e.problem}")
  }
}

fn refuse_to_overwrite(inputs: [cli.File], folder: cli.File) {
  claim if succeeds {
    every output in Output.all {
      every input in inputs { is_apart(output.path(folder), input) }
    }
  }

  for output in Output.all {
    for input in inputs {
      is_input = io.is_same_file(output.path(folder), input.path()) catch e {
        fail Failure.write_failed("{e}")
      }

      if is_input {
        fail Failure.bad_input("{input.text()} would be overwritten, so choose another --out")
      }
    }
  }
}

fn save(found: Findings, folder: cli.File) {
  claim if succeeds {
    is_saved(Output.cleaned.path(folder), archive.text_of(found.reviewed.kept))
      and is_saved(Output.changes.path(folder), sheets.changes(found).bytes)
      and is_saved(Output.set_aside.path(folder), sheets.set_aside(found).bytes)
      and is_saved(Output.decay.path(folder), sheets.decay(found).bytes)
  }

  io.make_folders(folder.path())
  for output in Output.all { io.save(output.path(folder), output.contents(found)) }
}

spec fn is_saved(path: Path, contents: [u8]) -> Bool {
  any io.save(to, written, _) returned _ { identical(to, path) and written == contents }
}

// The system has said that the path doesn't lead to this input.
spec fn is_apart(path: Path, input: cli.File) -> Bool {
  any io.is_same_file(first, second) returned false {
    identical(first, path) and identical(second, input.path())
  }
}

fn run(options: Options) {
  // Each file that's saved was first compared with each archive, and with the log.
  claim before io.save(path, _, _) {
    (every input in options.archives { is_apart(path, input) })
      and (if options.maneuvers is some(file) { is_apart(path, file) })
  }

  subjects = options.subjects()
  files = options.archives.map(file => load(file))
  refuse_to_overwrite(options.archives, options.out)
  var log: List<Maneuver>? = none
  if options.maneuvers is some(file) {
    log = load_log(file)
    refuse_to_overwrite([file], options.out)
  }

  since = options.since.map(text => first_moment(text))
  found = findings.examine(files, subjects, log, options.settings(), since) catch e {
    fail Failure.nothing_to_sift(e.message())
  }

  save(found, options.out) catch e { fail Failure.write_failed("the results are incomplete: {e}") }
  io.with_stdout(print => print(report.of(found))) catch e {
    fail Failure.write_failed("the summary is incomplete: {e}")
  }
}

fn report_error(exit_code: u8, message: Str) -> u8 {
  io.report(exit_code, "tle-sift: {system.unquoted_line(message)}")
}

fn main() -> u8 {
  options = cli.read<Options>("tle-sift") catch e { return cli.report(e) }
  run(options) catch failure {
    return match failure {
      :nothing_to_sift(message) => report_error(1, message)
      :bad_input(message) => report_error(2, message)
      :write_failed(message) => report_error(3, message)
    }
  }

  0
}
