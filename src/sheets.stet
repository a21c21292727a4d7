// The CSV files: the changes, all that was left out of the cleaned history, and each week's decay.
import csv
import time
import ./archive { Place }
import ./findings { Findings }
import ./orbit { Quantity }
import ./weeks

pub fn changes(findings: Findings) -> Text {
  var sheet = csv.Writer.for_programs(',', line_ending: :lf)
  sheet.write_row([
    "window_start", "window_end", "verdict", "changed", "altitude_km", "inclination_deg",
    "eccentricity", "node_deg", "position_jump_deg", "record_before", "record_after", "log_lines",
    "caution",
  ])
  kept = findings.reviewed.kept
  for each in findings.changes {
    change = each.change
    sheet.write_cell(exact_time(change.start))
    sheet.write_cell(exact_time(change.end))
    sheet.write_cell(each.assessment.verdict.label)
    sheet.write_cell(change.step.exceeded().map(quantity => quantity.name).join(" "))
    for quantity in Quantity.all {
      // Short of a jump, the position's offset only reflects when in the window the burn was.
      is_shown = quantity != :position or change.step.is_jump()
      sheet.write_cell(if is_shown { quantity.digits(change.step.offset.of(quantity)) } else { "" })
    }

    for at in [change.at - 1, change.at] {
      sheet.write_cell("{kept[at].place.file}:{kept[at].place.line}")
    }

    sheet.write_cell(each.assessment.causes.map(cause => "{cause.line}").join(" "))
    sheet.write_cell(each.caution() else "")
    sheet.end_row()
  }

  sheet.take_text()
}

data Omission { place: Place, epoch: Moment?, reason: Str, detail: Text }

fn omissions_of(findings: Findings) -> List<Omission> {
  // Each thing that was left out is listed once, by its place.
  claim is_permutation(
    result.map(omission => omission.place),
    findings.rejects.map(reject => reject.place)
      + findings.reviewed.set_aside.map(each => each.record.place)
      + findings.others.map(record => record.place),
  )

  damaged = findings.rejects.map(reject => Omission {
    place: reject.place,
    epoch: none,
    reason: "damaged",
    detail: reject.damage.message(),
  })

  sifted_out = findings.reviewed.set_aside.map(each => Omission {
    place: each.record.place,
    epoch: each.record.epoch(),
    reason: each.reason.label(),
    detail: each.reason.explanation(),
  })

  others = findings.others.map(record => Omission {
    place: record.place,
    epoch: record.epoch(),
    reason: "other-satellite",
    detail: "it's a record of satellite {record.set.satellite}",
  })

  var omissions = damaged + sifted_out + others
  spec unsorted = omissions

  // The proof is found without these two steps, but only just.
  prove identical(
    unsorted.map(omission => omission.place),
    findings.rejects.map(reject => reject.place)
      + findings.reviewed.set_aside.map(each => each.record.place)
      + findings.others.map(record => record.place),
  )
  omissions.sort_by(omission => (omission.place.file, omission.place.line))

  // Sorting the rows only reorders their places.
  proof permutation_map(omissions, unsorted, omission => omission.place)
  omissions
}

pub fn set_aside(findings: Findings) -> Text {
  var sheet = csv.Writer.for_programs(',', line_ending: :lf)
  sheet.write_row(["file", "line", "epoch", "reason", "detail"])
  for omission in omissions_of(findings) {
    epoch = omission.epoch.map(moment => exact_time(moment)) else ""
    sheet.write_row([
      omission.place.file,
      "{omission.place.line}",
      epoch,
      omission.reason,
      omission.detail,
    ])
  }

  sheet.take_text()
}

pub fn decay(findings: Findings) -> Text {
  var sheet = csv.Writer.for_programs(',', line_ending: :lf)
  sheet.write_row(["reference", "week", "lost_km", "scaled_km", "ratio"])
  for each in findings.decays {
    for week in each.weeks {
      sheet.write_row([
        "{each.reference}",
        "{time.date(week.start)}",
        Quantity.altitude.digits(week.lost),
        Quantity.altitude.digits(week.scaled),
        weeks.ratio_digits(week.ratio()),
      ])
    }
  }

  sheet.take_text()
}

fn exact_time(moment: Moment) -> Text { time.Timestamp.of(moment).format_fixed(6) }
