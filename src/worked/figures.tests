// Worked reports whose figures rounding could make misleading.
import server/scenarios { CommandResult, run_command }
import ../main { run_on, with_tool }
import ../mold_file { MoldFile, Switch }
import ../samples { fork_json, gated_file, lid_and_tray_file }

test "the verdict changes as the goal passes the spread" with scenarios {
  with_tool(() => {
    (goal, verdict) = each(("0.0025", "s, within the"), ("0.0023", "s, NOT within the"))
    source = fork_json.replace(`"melt"`, "\"together_s\": {goal}, \"melt\"")
    expect run_command("-", input: source).stdout.contains("0.0024 {verdict} {goal} s goal")
  })
}

// The exact spread is 0.052791 s. The lanes find 0.052782 s, which is well within the tolerance.
test "with no switch, a near miss adds a place to both times on its line" with scenarios {
  file = MoldFile { ..lid_and_tray_file([3.0, 4.0]), together_s: 0.05276 }
  stdout = """
    Tried all 8 designs.

    Channel  Cutter
    sprue      3 mm
    left       3 mm
    right      4 mm

    Order  Cavity   Full at
        1  lid     1.2454 s
        2  tray    1.2982 s

    First to last  0.05278 s, NOT within the 0.05276 s goal
    Peak pressure  18.02 MPa, limit 100 MPa
    Waste          0.982 cm3, 7.6% of the shot
    Tolerance      0.0032 s on each time

    """
  with_tool(() => { expect run_on(file) == CommandResult { stdout } })
}

test "a gap that just misses the goal gets the place that shows it" with scenarios {
  file = gated_file(
    [("lid", 5.21), ("tray", 5.1)],
    Switch { at_percent: 96.0, hold_mpa: 55.0 },
    limit_mpa: 100.0,
  )
  stdout = """
    Tried the only design.

    Channel    Cutter
    sprue        4 mm
    lid gate     1 mm
    tray gate    1 mm

    Order  Cavity  Short shot   Full at
        1  tray         97.0%  1.0830 s
        2  lid          95.0%  1.0940 s

    Short shot     2.05% apart at the switch, NOT within the 2% goal
    Switch         1.0527 s, to 55 MPa
    Peak pressure  55.00 MPa, limit 100 MPa
    Waste          0.630 cm3, 5.8% of the shot
    Tolerance      0.0027 s on each time

    """
  with_tool(() => { expect run_on(file) == CommandResult { stdout } })
}

test "a gap that just meets the goal isn't rounded up past it" with scenarios {
  var file = gated_file(
    [("lid", 5.25), ("tray", 5.1)],
    Switch { at_percent: 96.0, hold_mpa: 55.0 },
    limit_mpa: 60.0,
  )
  file.together_percent = 2.79
  with_tool(() => {
    expect run_on(file).stdout.contains("2.78% apart at the switch, within the 2.79% goal")
  })
}

test "a quick shot's times have enough places to keep to the tolerance" with scenarios {
  with_tool(() => {
    source =
      fork_json.replace(`_s": 10, "max_pressure_mpa": 100`, `_s": 2000, "max_pressure_mpa": 2e4`)
    stdout = run_command("-", input: source).stdout
    expect stdout.contains("1  big     0.008959 s\n    2  small   0.008971 s\n")
    expect stdout.contains("0.000012 s, within the 0.000085 s goal")
    expect stdout.contains("0.000022 s on each time")
  })
}

test "a quick shot's missed goal has as many places as its times" with scenarios {
  var file = lid_and_tray_file([3.0, 4.0], limit_mpa: 5000.0)
  file.machine.flow_cm3_per_s = 1000.0
  stdout = """
    Tried all 8 designs.

    Channel  Cutter
    sprue      3 mm
    left       3 mm
    right      4 mm

    Order  Cavity     Full at
        1  lid     0.012454 s
        2  tray    0.012982 s

    First to last  0.000528 s, NOT within the 0.000120 s goal
    Peak pressure  1801.80 MPa, limit 5000 MPa
    Waste          0.982 cm3, 7.6% of the shot
    Tolerance      0.000032 s on each time

    """
  with_tool(() => { expect run_on(file) == CommandResult { stdout } })
}

test "a peak that's just within the limit isn't shown as over it" with scenarios {
  with_tool(() => {
    result = run_command("-", input: fork_json.replace(`_mpa": 100`, `_mpa": 58.888`))
    expect result.stdout.contains("58.888 MPa, limit 58.888 MPa")
  })
}

test "a peak that's the holding pressure isn't rounded up past it" with scenarios {
  file = gated_file([("cap", 10.0)], Switch { at_percent: 90.0, hold_mpa: 64.4 }, limit_mpa: 70.0)
  with_tool(() => {
    expect run_on(file).stdout.contains("to 64.4 MPa\nPeak pressure  64.40 MPa")
  })
}
