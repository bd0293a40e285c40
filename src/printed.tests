// Reads a printed report, and judges it by the file and the plain version. It calls none of the
// code that wrote the report.
import math { pi }
import ./generated
import ./mold_file { MoldFile }
import ./plain

pub fn number(word: Str) -> F64 { word.to_float() else panic("{word} isn't a number") }

// The words of each row in one of the report's tables, with its heading.
pub fn rows_of(report: Str, position: Int) -> List<List<Text>> {
  lines = report.split_text("\n\n").list()[position].lines()
  lines.map(line => line.words().map(word => "{word}"))
}

fn fed_cm3(file: MoldFile, name: Str) -> F64 {
  file.cavities.filter(it => it.from == name).sum(it => F64(it.volume_cm3))
    + file.channels.filter(it => it.from == name).sum(it => fed_cm3(file, it.name))
}

// `warning` is all that follows the words "Melt curve", if the report has them.
pub fn expect_true_warning(file: MoldFile, diameters_mm: [F64], warning: Str?) {
  shears = List.filled_by(diameters_mm.size, at => {
    part = fed_cm3(file, file.channels[at].name) / fed_cm3(file, file.channels[0].name)
    32.0 * part * file.machine.flow_cm3_per_s / (pi * (diameters_mm[at] / 10.0).powi(3))
  })

  highest = shears.max() else panic("it has a sprue")
  last = file.melt[file.melt.size - 1].shear_per_s
  expect (warning is not none) == (file.melt.size > 1 and highest > last)

  words = (warning else return).words().map(word => word.replace(",", ""))
  ["ends", "at", end, "/s", "but", name, "runs", "at", shear, "/s"] =
    words.map(word => word[..]) else panic("it has those words")
  first = shears.find_where(other => other.is_near(highest, 1e-12 * highest)) else panic("it's one")
  expect name == file.channels[first].name
  expect number(end) == last.round() and number(shear).is_near(highest, 0.5 + 1e-14 * highest)
}

// Judges a report by the file and the plain version alone. Rounding gets no extra allowance in a
// filling time, and may move any other number by only a small part of what it's measured against.
pub fn expect_true_report(file: MoldFile, report: Str) {
  (usual, warning) = report.cut_text("Melt curve ")
  (cutters, filling, summary) = (rows_of(usual, 1), rows_of(usual, 2), rows_of(usual, 3))
  [peak_row, waste_row, tolerance_row] =
    summary[if file.machine.switch is none { 1 } else { 2 }..] else panic("it has those lines")
  expect cutters[1..].map(row => row[0]) == file.channels.map(channel => "{channel.name}")
  diameters_mm = cutters[1..].map(row => number(row[1]))
  for at, diameter in diameters_mm {
    expect file.cutters_mm.any(cutter => cutter == diameter)
    if file.channels[at].min_mm is some(min_mm) { expect diameter >= min_mm }
    if file.channels[at].max_mm is some(max_mm) { expect diameter <= max_mm }
  }

  if file.step_down == true { expect generated.steps_down(file, diameters_mm) }
  expect_true_warning(file, diameters_mm, warning)

  shot = plain.fill(file, diameters_mm)
  (tolerance_s, stated_s) = (0.0025 * shot.duration_s, number(tolerance_row[1]))

  // With a switch, the shot's time is itself a filling time, and is only as exact.
  inexact_s = if shot.switching is none { 1e-9 * shot.duration_s } else { 0.0025 * tolerance_s }
  expect stated_s.is_near(tolerance_s, min(0.05 * tolerance_s, 1e-4 + inexact_s))

  times = filling[1..].map(row => number(row[row.size - 2]))
  expect times.size == file.cavities.size and times.is_sorted()
  places = file.cavities.map(cavity => {
    filling[1..].find_where(row => row[1] == cavity.name) else panic("it's listed")
  })

  for at, place in places {
    expect times[place].is_near(shot.full_at_s[at], min(tolerance_s, stated_s))
  }

  if shot.switching is some(switching) {
    shares = places.map(place => number(filling[place + 1][2].trim_suffix("%")))
    switching.expect_shares(shares)
    gap = (shares.max() else 0.0) - (shares.min() else 0.0)
    expect number(summary[0][2].trim_suffix("%")).is_near(gap, 0.11)
    expect number(summary[1][1]).is_near(switching.at_s, 0.05 * tolerance_s)
  } else {
    expect number(summary[0][3])
      .is_near(times[times.size - 1] - times[0], min(0.2 * tolerance_s, 2e-4))
  }

  _ = expect_figures_to_agree(report)
  (peak_mpa, limit_mpa) = (number(peak_row[2]), number(peak_row[5]))
  expect shot.peak_mpa <= peak_mpa * (1.0 + 1e-4)
  expect peak_mpa <= limit_mpa and limit_mpa == file.machine.max_pressure_mpa
  expect number(waste_row[1]).is_near(shot.waste_cm3, min(0.05 * shot.waste_cm3, 1e-3))
}

// Reads the verdict's line as the mold maker does, and returns the spread's decimal places.
pub fn expect_figures_to_agree(report: Str) -> Int {
  line = rows_of(report, 3)[0]
  figures = line.map(word => "{word.trim_suffix("%")}").filter(word => word.to_float() is not none)
  [spread, goal] = figures else panic("it has two figures")
  expect (number(spread) > number(goal)) == line.has("NOT")
  if line[0] == "First" { expect places_in(spread) == places_in(goal) }
  places_in(spread)
}

pub fn places_in(figure: Str) -> Int { (figure.cut('.').1 else "").size }
