// These tests run the real main on a simulated machine.
import math { pi }
import random
import server/scenarios { CommandResult, run_command }
import ./generated { Kind }
import ./melt
import ./mold_file { MoldFile, Switch }
import ./plain
import ./samples { fork_json, gated_file, lid_and_tray_file, named_file }

fn with_tool(scene: fn()) {
  scenarios.run(main, autostart: false, files: [("fork.json", fork_json)], scene)
}

const fork_report = """
  Tried all 6 designs.

  Channel  Cutter
  sprue      4 mm
  a          4 mm
  b          2 mm

  Order  Cavity   Full at
      1  big     1.7919 s
      2  small   1.7942 s

  First to last  0.0024 s, within the 0.0170 s goal
  Peak pressure  58.89 MPa, limit 100 MPa
  Waste          0.942 cm3, 5.3% of the shot
  Tolerance      0.0045 s on each time

  """

test "the report gives diameters, filling order, peak pressure and waste" with scenarios {
  with_tool(() => {
    expect run_command("fork.json") == CommandResult { stdout: fork_report }
    expect run_command("-", input: fork_json) == CommandResult { stdout: fork_report }
    expect run_command("--help").stdout.contains("usage")
  })
}

test "a mold that can't be balanced gets its closest design, and is told so" with scenarios {
  with_tool(() => {
    result = run_command("-", input: fork_json.replace("4, 2, 3, 2", "4, 3"))
    expect result.exit_code == 0
    expect result.stdout.contains("NOT within the 0.0170 s goal")
  })
}

test "the verdict turns at the goal" with scenarios {
  with_tool(() => {
    (goal, verdict) = each(("0.0025", "s, within the"), ("0.0023", "s, NOT within the"))
    source = fork_json.replace(`"melt"`, "\"together_s\": {goal}, \"melt\"")
    expect run_command("-", input: source).stdout.contains("0.0024 {verdict} {goal} s goal")
  })
}

test "a quick shot's times have enough places to keep to the tolerance" with scenarios {
  with_tool(() => {
    source =
      fork_json.replace(`_s": 10, "max_pressure_mpa": 100`, `_s": 2000, "max_pressure_mpa": 2e4`)
    printed = run_command("-", input: source).stdout
    expect printed.contains("1  big     0.008959 s\n    2  small   0.008971 s\n")
    expect printed.contains("0.000012 s, within the 0.000085 s goal")
    expect printed.contains("0.000022 s on each time")
  })
}

test "a peak that's just within the limit isn't shown as over it" with scenarios {
  with_tool(() => {
    result = run_command("-", input: fork_json.replace(`_mpa": 100`, `_mpa": 58.888`))
    expect result.stdout.contains("58.888 MPa, limit 58.888 MPa")
  })
}

test "nothing is recommended if every design is over the pressure limit" with scenarios {
  with_tool(() => {
    stderr =
      "balance: Tried all 6 designs. None is within 11 MPa, and the lowest peak is 11.15 MPa.\n"
    expect run_command("-", input: fork_json.replace(`_mpa": 100`, `_mpa": 11`))
      == CommandResult { exit_code: 1, stderr }
  })
}

test "bad input is refused with its reason" with scenarios {
  with_tool(() => {
    expect run_command("x")
      == CommandResult { exit_code: 2, stderr: "balance: \"x\": no such file or folder\n" }
    expect run_command("-", input: fork_json.replace("3.5", "1"))
      == CommandResult { exit_code: 2, stderr: "balance: channel \"b\": no cutter fits it\n" }
    expect run_command("-", input: "\{").exit_code == 2
  })
}

test "--designs limits the search, and the report says that it wasn't complete" with scenarios {
  with_tool(() => {
    expect run_command("fork.json --designs 5").stdout.starts_with("Tried 5 of the designs")
    expect run_command("fork.json --designs 0").exit_code == 2
  })
}

fn run_on(file: MoldFile) -> CommandResult { run_command("-", input: json.encode(file)) }

test "a low holding pressure slows the end of the shot" with scenarios {
  file = gated_file([("cap", 10.0)], Switch { at_percent: 90.0, hold_mpa: 20.0 }, limit_mpa: 60.0)
  stdout = """
    Tried the only design.

    Channel   Cutter
    sprue       4 mm
    cap gate    1 mm

    Order  Cavity  Short shot   Full at
        1  cap          90.0%  1.2064 s

    Short shot     0.0% apart at the switch, within the 2% goal
    Switch         0.9629 s, to 20 MPa
    Peak pressure  48.71 MPa, limit 60 MPa
    Waste          0.629 cm3, 5.9% of the shot
    Tolerance      0.0030 s on each time

    """
  with_tool(() => { expect run_on(file) == CommandResult { stdout } })
}

test "a high holding pressure is the peak, and gives no more flow" with scenarios {
  var file = gated_file(
    [("lid", 5.24), ("tray", 5.1)],
    Switch { at_percent: 96.0, hold_mpa: 55.0 },
    limit_mpa: 60.0,
  )
  file.together_percent = 3.0
  stdout = """
    Tried the only design.

    Channel    Cutter
    sprue        4 mm
    lid gate     1 mm
    tray gate    1 mm

    Order  Cavity  Short shot   Full at
        1  tray         97.3%  1.0830 s
        2  lid          94.7%  1.0970 s

    Short shot     2.6% apart at the switch, within the 3% goal
    Switch         1.0556 s, to 55 MPa
    Peak pressure  55.00 MPa, limit 60 MPa
    Waste          0.630 cm3, 5.7% of the shot
    Tolerance      0.0027 s on each time

    """
  with_tool(() => { expect run_on(file) == CommandResult { stdout } })
}

test "with a switch, the design is chosen by its short shot" with scenarios {
  var file = gated_file(
    [("lid", 4.0), ("tray", 8.4)],
    Switch { at_percent: 97.0, hold_mpa: 15.0 },
    limit_mpa: 40.0,
  )
  file.cutters_mm.extend([1.2, 1.44])
  stdout = """
    Tried all 9 designs.

    Channel    Cutter
    sprue        4 mm
    lid gate     1 mm
    tray gate  1.2 mm

    Order  Cavity  Short shot   Full at
        1  lid          97.8%  1.3035 s
        2  tray         96.6%  1.3229 s

    Short shot     1.2% apart at the switch, within the 2% goal
    Switch         1.2658 s, to 15 MPa
    Peak pressure  21.22 MPa, limit 40 MPa
    Waste          0.630 cm3, 4.8% of the shot
    Tolerance      0.0033 s on each time

    """
  with_tool(() => { expect run_on(file) == CommandResult { stdout } })
}

test "the short shot is taken before the switch if a cavity is full" with scenarios {
  file = gated_file(
    [("clip", 2.0), ("tray", 8.0)],
    Switch { at_percent: 95.0, hold_mpa: 25.0 },
    limit_mpa: 60.0,
  )
  stdout = """
    Tried the only design.

    Channel    Cutter
    sprue        4 mm
    clip gate    1 mm
    tray gate    1 mm

    Order  Cavity  Short shot   Full at
        1  clip        100.0%  0.4630 s
        2  tray         25.0%  1.1104 s

    Short shot     75.0% apart before the switch, NOT within the 2% goal
    Switch         1.0130 s, to 25 MPa
    Peak pressure  48.71 MPa, limit 60 MPa
    Waste          0.630 cm3, 5.9% of the shot
    Tolerance      0.0028 s on each time

    """
  with_tool(() => { expect run_on(file) == CommandResult { stdout } })
}

test "a cavity that's full within 0.25% of the switch raises the peak" with scenarios {
  var file = gated_file(
    [("lid", 5.0), ("tray", 5.2)],
    Switch { at_percent: 98.0, hold_mpa: 20.0 },
    limit_mpa: 40.0,
  )
  stderr =
    "balance: Tried the only design. None is within 40 MPa, and the lowest peak is 48.71 MPa.\n"
  with_tool(() => {
    source = json.encode(file)
    expect run_command("-", input: source.replace("98", each("98", "97.79")))
      == CommandResult { exit_code: 1, stderr }
    expect run_command("-", input: source.replace("98", "97.77")).stdout.contains("28.33 MPa")
  })
}

test "a bad switch is refused, and its field is named" with scenarios {
  (field, good, bad) = each(
    ("hold_mpa", `"hold_mpa":20`, `"hold_mpa":61`),
    ("at_percent", `"at_percent":90`, `"at_percent":99.5`),
    ("together_s", `"melt"`, `"together_s":0.01,"melt"`),
  )
  source = json.encode(
    gated_file([("cap", 10.0)], Switch { at_percent: 90.0, hold_mpa: 20.0 }, limit_mpa: 60.0)
  ).replace(good, bad)
  with_tool(() => {
    result = run_command("-", input: source)
    expect result.exit_code == 2 and result.stdout == "" and result.stderr.contains(field)
  })
}

test "a peak that's the holding pressure isn't rounded up past it" with scenarios {
  var file =
    gated_file([("cap", 10.0)], Switch { at_percent: 90.0, hold_mpa: 64.4 }, limit_mpa: 70.0)
  with_tool(() => {
    expect run_on(file).stdout.contains("to 64.4 MPa\nPeak pressure  64.40 MPa")
  })
}

// The lid and the tray, stepping down, with a goal that's easily met.
fn stepped_file(limit_mpa: F64 = 100.0) -> MoldFile {
  file = lid_and_tray_file([3.0, 4.0, 5.0], limit_mpa: limit_mpa)
  MoldFile { ..file, step_down: true, together_s: 0.2 }
}

test "with step_down, only the designs that step down count" with scenarios {
  stdout = """
    Tried all 14 designs.

    Channel  Cutter
    sprue      4 mm
    left       3 mm
    right      4 mm

    Order  Cavity   Full at
        1  lid     1.2564 s
        2  tray    1.3092 s

    First to last  0.0528 s, within the 0.2000 s goal
    Peak pressure  11.15 MPa, limit 100 MPa
    Waste          1.092 cm3, 8.3% of the shot
    Tolerance      0.0033 s on each time

    """
  with_tool(() => {
    expect run_command(each("-", "- --designs 14"), input: json.encode(stepped_file()))
      == CommandResult { stdout }
  })
}

test "a search that's cut short steps down too" with scenarios {
  (file, budget) = (stepped_file(), each(1, 2, 13))
  with_tool(() => {
    printed = run_command("- --designs {budget}", input: json.encode(file)).stdout
    expect printed.starts_with("Tried {budget} of the designs")
    expect_true_report(file, printed)
  })
}

test "without step_down, a runner may be wider than the sprue" with scenarios {
  source = json.encode(stepped_file())
  stdout = """
    Tried all 27 designs.

    Channel  Cutter
    sprue      3 mm
    left       3 mm
    right      4 mm

    Order  Cavity   Full at
        1  lid     1.2454 s
        2  tray    1.2982 s

    First to last  0.0528 s, within the 0.2000 s goal
    Peak pressure  18.02 MPa, limit 100 MPa
    Waste          0.982 cm3, 7.6% of the shot
    Tolerance      0.0032 s on each time

    """
  with_tool(() => {
    field = each(`"step_down":false,`, `"step_down":null,`, "")
    expect run_command("-", input: source.replace(`"step_down":true,`, field))
      == CommandResult { stdout }
  })
}

test "with a switch, a design that steps down is chosen by its short shot" with scenarios {
  var file = named_file(
    [2.0, 3.0, 4.0, 5.0],
    [
      ("sprue", none, 40.0),
      ("main", "sprue", 25.0),
      ("a", "main", 20.0),
      ("b", "main", 45.0),
      ("c", "sprue", 60.0),
      ("c gate", "c", 1.0),
    ],
    [("cap", "a", 3.0), ("base", "b", 9.0), ("ring", "c gate", 5.0)],
  )
  file.machine.switch = Switch { at_percent: 95.0, hold_mpa: 20.0 }
  file.step_down = true
  file.together_percent = 2.0
  file.channels[0].min_mm = 5.0
  file.channels[5].max_mm = 3.0
  stdout = """
    Tried all 210 designs.

    Channel  Cutter
    sprue      5 mm
    main       5 mm
    a          3 mm
    b          5 mm
    c          4 mm
    c gate     3 mm

    Order  Cavity  Short shot   Full at
        1  base         99.9%  1.9235 s
        2  cap          89.3%  1.9922 s
        3  ring         89.7%  2.0062 s

    Short shot     10.6% apart at the switch, NOT within the 2% goal
    Switch         1.9212 s, to 20 MPa
    Peak pressure  20.00 MPa, limit 100 MPa
    Waste          3.062 cm3, 15.3% of the shot
    Tolerance      0.0050 s on each time

    """
  with_tool(() => { expect run_on(file) == CommandResult { stdout } })
}

test "a channel may be as wide as its feeder" with scenarios {
  var file =
    named_file([4.0], [("sprue", none, 50.0), ("runner", "sprue", 30.0)], [("cap", "runner", 10.0)])
  file.step_down = true
  file.together_s = 0.01
  stdout = """
    Tried the only design.

    Channel  Cutter
    sprue      4 mm
    runner     4 mm

    Order  Cavity   Full at
        1  cap     1.1005 s

    First to last  0.0000 s, within the 0.0100 s goal
    Peak pressure  12.74 MPa, limit 100 MPa
    Waste          1.005 cm3, 9.1% of the shot
    Tolerance      0.0028 s on each time

    """
  with_tool(() => { expect run_on(file) == CommandResult { stdout } })
}

test "the lowest peak is that of the designs that step down" with scenarios {
  file = stepped_file(limit_mpa: 3.0)
  stderr = "balance: Tried all 14 designs. None is within 3 MPa, and the lowest peak is 4.57 MPa.\n"
  with_tool(() => {
    expect run_on(file) == CommandResult { exit_code: 1, stderr }
  })
}

test "a step_down that's neither true nor false is refused by name" with scenarios {
  with_tool(() => {
    result = run_command("-", input: json.encode(stepped_file()).replace("true", `"yes"`))
    expect result.exit_code == 2 and result.stdout == "" and result.stderr.contains("step_down")
  })
}

test "a missed goal doesn't get a fat sprue for nothing" with scenarios {
  stdout = """
    Tried all 125 designs.

    Channel  Cutter
    sprue      3 mm
    left       3 mm
    right      4 mm

    Order  Cavity   Full at
        1  lid     1.2454 s
        2  tray    1.2982 s

    First to last  0.0528 s, NOT within the 0.0120 s goal
    Peak pressure  18.02 MPa, limit 100 MPa
    Waste          0.982 cm3, 7.6% of the shot
    Tolerance      0.0032 s on each time

    """
  file = lid_and_tray_file([3.0, 4.0, 5.0, 6.0, 8.0])
  with_tool(() => { expect run_on(file) == CommandResult { stdout } })
}

test "nor does a short shot's missed goal" with scenarios {
  var file = lid_and_tray_file([3.0, 4.0, 5.0, 6.0, 8.0])
  file.machine.switch = Switch { at_percent: 98.0, hold_mpa: 60.0 }
  stdout = """
    Tried all 125 designs.

    Channel  Cutter
    sprue      3 mm
    left       3 mm
    right      4 mm

    Order  Cavity  Short shot   Full at
        1  lid         100.0%  1.2454 s
        2  tray         93.4%  1.2982 s

    Short shot     6.6% apart before the switch, NOT within the 2% goal
    Switch         1.2742 s, to 60 MPa
    Peak pressure  60.00 MPa, limit 100 MPa
    Waste          0.982 cm3, 7.6% of the shot
    Tolerance      0.0032 s on each time

    """
  with_tool(() => { expect run_on(file) == CommandResult { stdout } })
}

// The smallest spread is 0.0625 s, and the margin is 0.001027 s.
test "a design that's just within the margin wins by wasting less" with scenarios {
  var file = lid_and_tray_file([3.0, 4.0, 5.0], tray_cm3: 6.27)
  file.step_down = true
  stdout = """
    Tried all 14 designs.

    Channel  Cutter
    sprue      4 mm
    left       3 mm
    right      4 mm

    Order  Cavity   Full at
        1  tray    1.0728 s
        2  lid     1.1362 s

    First to last  0.0634 s, NOT within the 0.0103 s goal
    Peak pressure  18.28 MPa, limit 100 MPa
    Waste          1.092 cm3, 9.6% of the shot
    Tolerance      0.0028 s on each time

    """
  with_tool(() => { expect run_on(file) == CommandResult { stdout } })
}

test "a design that's just beyond the margin loses, though it wastes less" with scenarios {
  stdout = """
    Tried all 27 designs.

    Channel  Cutter
    sprue      3 mm
    left       4 mm
    right      5 mm

    Order  Cavity   Full at
        1  lid     1.1145 s
        2  tray    1.1760 s

    First to last  0.0615 s, NOT within the 0.0103 s goal
    Peak pressure  13.32 MPa, limit 100 MPa
    Waste          1.500 cm3, 12.8% of the shot
    Tolerance      0.0029 s on each time

    """
  file = lid_and_tray_file([3.0, 4.0, 5.0], tray_cm3: 6.26)
  with_tool(() => { expect run_on(file) == CommandResult { stdout } })
}

test "a gap that just misses the goal gets the place that shows it" with scenarios {
  var file = gated_file(
    [("lid", 5.21), ("tray", 5.1)],
    Switch { at_percent: 96.0, hold_mpa: 55.0 },
    limit_mpa: 100.0,
  )
  stdout = """
    Tried the only design.

    Channel    Cutter
    sprue        4 mm
    lid gate     1 mm
    tray gate    1 mm

    Order  Cavity  Short shot   Full at
        1  tray         97.0%  1.0830 s
        2  lid          95.0%  1.0940 s

    Short shot     2.05% apart at the switch, NOT within the 2% goal
    Switch         1.0527 s, to 55 MPa
    Peak pressure  55.00 MPa, limit 100 MPa
    Waste          0.630 cm3, 5.8% of the shot
    Tolerance      0.0027 s on each time

    """
  with_tool(() => { expect run_on(file) == CommandResult { stdout } })
}

test "a gap that just meets the goal isn't rounded up past it" with scenarios {
  var file = gated_file(
    [("lid", 5.25), ("tray", 5.1)],
    Switch { at_percent: 96.0, hold_mpa: 55.0 },
    limit_mpa: 60.0,
  )
  file.together_percent = 2.79
  with_tool(() => {
    expect run_on(file).stdout.contains("2.78% apart at the switch, within the 2.79% goal")
  })
}

// The exact spread is 0.052791 s. The lanes find 0.052782 s, which is well within the tolerance.
test "with no switch, a near miss adds a place to both times on its line" with scenarios {
  file = MoldFile { ..lid_and_tray_file([3.0, 4.0]), together_s: 0.05276 }
  stdout = """
    Tried all 8 designs.

    Channel  Cutter
    sprue      3 mm
    left       3 mm
    right      4 mm

    Order  Cavity   Full at
        1  lid     1.2454 s
        2  tray    1.2982 s

    First to last  0.05278 s, NOT within the 0.05276 s goal
    Peak pressure  18.02 MPa, limit 100 MPa
    Waste          0.982 cm3, 7.6% of the shot
    Tolerance      0.0032 s on each time

    """
  with_tool(() => { expect run_on(file) == CommandResult { stdout } })
}

// The tray's gate runs at 39,931 /s, and the lid's at 32,858 /s.
fn sheared_file(last_shear_per_s: F64) -> MoldFile {
  var file = gated_file([("lid", 4.0), ("tray", 8.4)], limit_mpa: 100.0)
  file.cutters_mm.push(1.2)
  file.channels[1].max_mm = 1.0
  file.channels[2].min_mm = 1.2
  file.melt.push(melt.Point { shear_per_s: last_shear_per_s, viscosity_pa_s: 100.0 })
  file
}

test "the report ends with a warning if a channel runs beyond the melt's curve" with scenarios {
  (last_shear_per_s, warning) = each(
    (10_000.0, "Melt curve     ends at 10,000 /s, but tray gate runs at 39,931 /s\n"),
    (39_929.5, "Melt curve     ends at 39,930 /s, but tray gate runs at 39,931 /s\n"),
    (40_000.0, ""),
  )
  usual = """
    Tried the only design.

    Channel    Cutter
    sprue        4 mm
    lid gate     1 mm
    tray gate  1.2 mm

    Order  Cavity   Full at
        1  lid     1.2925 s
        2  tray    1.3030 s

    First to last  0.0105 s, within the 0.0124 s goal
    Peak pressure  27.61 MPa, limit 100 MPa
    Waste          0.630 cm3, 4.8% of the shot
    Tolerance      0.0033 s on each time

    """
  with_tool(() => {
    expect run_on(sheared_file(last_shear_per_s)) == CommandResult { stdout: usual + warning }
  })
}

// The second gate is half as wide again, for 1.5 cubed times the plastic.
test "of channels whose shear is equal but for rounding, the warning names the first" {
  var file = sheared_file(1000.0)
  volume_cm3 = F64(each(1..30)) / 10.0
  file.cutters_mm = [1.0, 1.5, 4.0]
  (file.cavities[0].volume_cm3, file.cavities[1].volume_cm3) = (volume_cm3, 3.375 * volume_cm3)
  expect report_on_widest(file).0.ends_with("but lid gate runs at 23,282 /s\n")
}

fn number(word: Str) -> F64 { word.to_float() else panic("{word} isn't a number") }

// The words of each row in one of the report's tables, with its heading.
fn rows_of(printed: Str, position: Int) -> List<List<Text>> {
  lines = printed.split_text("\n\n").list()[position].lines()
  lines.map(line => line.words().map(word => "{word}"))
}

fn fed_cm3(file: MoldFile, name: Str) -> F64 {
  file.cavities.filter(it => it.from == name).sum(it => F64(it.volume_cm3))
    + file.channels.filter(it => it.from == name).sum(it => fed_cm3(file, it.name))
}

// `warning` is all that follows the words "Melt curve", if the report has them.
fn expect_true_warning(file: MoldFile, diameters_mm: [F64], warning: Str?) {
  shears = List.filled_by(diameters_mm.size, at => {
    part = fed_cm3(file, file.channels[at].name) / fed_cm3(file, file.channels[0].name)
    32.0 * part * file.machine.flow_cm3_per_s / (pi * (diameters_mm[at] / 10.0).powi(3))
  })

  highest = shears.max() else panic("it has a sprue")
  last = file.melt[file.melt.size - 1].shear_per_s
  expect (warning is not none) == (file.melt.size > 1 and highest > last)

  words = (warning else return).words().map(word => word.replace(",", ""))
  ["ends", "at", end, "/s", "but", name, "runs", "at", shear, "/s"] =
    words.map(word => word[..]) else panic("it has those words")
  first = shears.find_where(other => other.is_near(highest, 1e-12 * highest)) else panic("it's one")
  expect name == file.channels[first].name
  expect number(end) == last.round() and number(shear).is_near(highest, 0.5 + 1e-14 * highest)
}

// Judges a report by the file and the plain version alone. Rounding gets no extra allowance in a
// filling time, and may move any other number by only a small part of what it's measured against.
fn expect_true_report(file: MoldFile, printed: Str) {
  (usual, warning) = printed.cut_text("Melt curve ")
  (cutters, filling, summary) = (rows_of(usual, 1), rows_of(usual, 2), rows_of(usual, 3))
  [peak_row, waste_row, tolerance_row] =
    summary[if file.machine.switch is none { 1 } else { 2 }..] else panic("it has those lines")
  expect cutters[1..].map(row => row[0]) == file.channels.map(channel => "{channel.name}")
  diameters_mm = cutters[1..].map(row => number(row[1]))
  for at, diameter in diameters_mm {
    expect file.cutters_mm.any(cutter => cutter == diameter)
    if file.channels[at].min_mm is some(min_mm) { expect diameter >= min_mm }
    if file.channels[at].max_mm is some(max_mm) { expect diameter <= max_mm }
  }

  if file.step_down == true { expect generated.steps_down(file, diameters_mm) }
  expect_true_warning(file, diameters_mm, warning)

  shot = plain.fill(file, diameters_mm)
  (tolerance_s, stated_s) = (0.0025 * shot.duration_s, number(tolerance_row[1]))

  // With a switch, the shot's time is itself a filling time, and is only as exact.
  inexact_s = if shot.switching is none { 1e-9 * shot.duration_s } else { 0.0025 * tolerance_s }
  expect stated_s.is_near(tolerance_s, min(0.05 * tolerance_s, 1e-4 + inexact_s))

  times = filling[1..].map(row => number(row[row.size - 2]))
  expect times.size == file.cavities.size and times.is_sorted()
  places = file.cavities.map(cavity => {
    filling[1..].find_where(row => row[1] == cavity.name) else panic("it's listed")
  })

  for at, place in places {
    expect times[place].is_near(shot.full_at_s[at], min(tolerance_s, stated_s))
  }

  if shot.switching is some(switching) {
    shares = places.map(place => number(filling[place + 1][2].trim_suffix("%")))
    switching.expect_shares(shares)
    gap = (shares.max() else 0.0) - (shares.min() else 0.0)
    expect number(summary[0][2].trim_suffix("%")).is_near(gap, 0.11)
    expect number(summary[1][1]).is_near(switching.at_s, 0.05 * tolerance_s)
  } else {
    expect number(summary[0][3])
      .is_near(times[times.size - 1] - times[0], min(0.2 * tolerance_s, 2e-4))
  }

  _ = expect_figures_to_agree(printed)
  (peak_mpa, limit_mpa) = (number(peak_row[2]), number(peak_row[5]))
  expect shot.peak_mpa <= peak_mpa * (1.0 + 1e-4)
  expect peak_mpa <= limit_mpa and limit_mpa == file.machine.max_pressure_mpa
  expect number(waste_row[1]).is_near(shot.waste_cm3, min(0.05 * shot.waste_cm3, 1e-3))
}

// The machine can just run one of its designs, so it can run the widest, which is always tried.
fn any_runnable_file(seed: u32, kind: Kind, has_switch: Bool, steps_down: Bool) -> MoldFile {
  var rng = random.new(seed)
  cavity_count = 1 + rng.below(4)
  var file = generated.any_untidy_file(edit rng, kind, cavity_count)
  if steps_down { generated.add_step_down(edit file) }

  built = mold.Mold(file)
  design = generated.any_designs(edit rng, built, 1)[0]
  needs_mpa = plain.fill(file, generated.diameters_mm(built, design)).if_last_mpa
  limit_mpa = 1.001 * (needs_mpa.max() else panic("it has a cavity"))
  if has_switch { generated.add_switch(edit rng, edit file, limit_mpa) }
  file.machine.max_pressure_mpa = max(limit_mpa, file.machine.switch?.hold_mpa else 0.0)
  file
}

test "a random mold is warned just when its melt's curve stops short" (seed: u32, kind: Kind) {
  var file = any_runnable_file(seed, kind, each(false, true), false)
  file.machine.max_pressure_mpa = 1e30
  while not file.melt.is_empty() {
    printed = report_on_widest(file).0
    diameters_mm = rows_of(printed, 1)[1..].map(row => number(row[1]))
    expect_true_warning(file, diameters_mm, printed.cut_text("Melt curve ").1)
    _ = file.melt.pop()
  }
}

test "what's printed for a random mold is true of its file" (seed: u32, kind: Kind) with scenarios {
  file = any_runnable_file(seed, kind, each(false, true), each(false, true))
  with_tool(() => {
    result = run_command("- --designs 300", input: json.encode(file))
    expect result.exit_code == 0
    expect_true_report(file, result.stdout)
  })
}

// Reads the verdict's line as the mold maker does, and returns the spread's decimal places.
fn expect_figures_to_agree(printed: Str) -> Int {
  line = rows_of(printed, 3)[0]
  figures = line.map(word => "{word.trim_suffix("%")}").filter(word => word.to_float() is not none)
  [spread, goal] = figures else panic("it has two figures")
  expect (number(spread) > number(goal)) == line.has("NOT")
  if line[0] == "First" { expect places_in(spread) == places_in(goal) }
  places_in(spread)
}

fn places_in(figure: Str) -> Int { (figure.cut('.').1 else "").size }

// The report on a mold's widest design, and that design's spread.
fn report_on_widest(file: MoldFile) -> (Text, F64) {
  advice = search.advise(file, 1)
  chosen = advice.recommended else panic("the widest design can be run")
  (report.text(advice, chosen), chosen.outcome.spread)
}

test "the figures agree with the verdict, however near the goal is" (seed: u32, kind: Kind) {
  has_switch = each(false, true)
  var file = any_runnable_file(seed, kind, has_switch, false), rng = random.new(seed)
  spread = report_on_widest(file).1
  nudge = spread * F64(0.1).powi(rng.between(1, 16))
  for goal in [0.0, 1e-300, spread, spread - nudge, min(spread + nudge, 100.0)] {
    if has_switch { file.together_percent = goal } else { file.together_s = goal }
    printed = report_on_widest(file).0
    expect printed.contains("NOT within") == (spread > goal)
    places = expect_figures_to_agree(printed)

    // No place is added that isn't needed.
    usual_places = if has_switch { 1 } else { places_in(rows_of(printed, 3)[3][1]) }
    expect places >= usual_places
    for fewer in usual_places..places {
      shown_goal = if has_switch { goal } else { number(goal.to_fixed(fewer)) }
      expect (number(spread.to_fixed(fewer)) > shown_goal) != (spread > goal)
    }
  }
}
