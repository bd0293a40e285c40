// Worked reports for a machine that switches to a holding pressure.
import json
import server/scenarios { CommandResult, run_command }
import ../main { expect_refusal, run_on, with_tool }
import ../mold_file { Switch }
import ../samples { gated_file, walled_file }

test "a low holding pressure slows the end of the shot" with scenarios {
  file = gated_file([("cap", 10.0)], Switch { at_percent: 90.0, hold_mpa: 20.0 }, limit_mpa: 60.0)
  stdout = """
    Tried the only design.

    Channel   Cutter
    sprue       4 mm
    cap gate    1 mm

    Order  Cavity  Short shot   Full at
        1  cap          90.0%  1.2064 s

    Short shot     0.0% apart at the switch, within the 2% goal
    Switch         0.9629 s, to 20 MPa
    Peak pressure  48.71 MPa, limit 60 MPa
    Waste          0.629 cm3, 5.9% of the shot
    Tolerance      0.0030 s on each time

    """
  with_tool(() => { expect run_on(file) == CommandResult { stdout } })
}

test "a high holding pressure is the peak, and gives no more flow" with scenarios {
  var file = gated_file(
    [("lid", 5.24), ("tray", 5.1)],
    Switch { at_percent: 96.0, hold_mpa: 55.0 },
    limit_mpa: 60.0,
  )
  file.together_percent = 3.0
  stdout = """
    Tried the only design.

    Channel    Cutter
    sprue        4 mm
    lid gate     1 mm
    tray gate    1 mm

    Order  Cavity  Short shot   Full at
        1  tray         97.3%  1.0830 s
        2  lid          94.7%  1.0970 s

    Short shot     2.6% apart at the switch, within the 3% goal
    Switch         1.0556 s, to 55 MPa
    Peak pressure  55.00 MPa, limit 60 MPa
    Waste          0.630 cm3, 5.7% of the shot
    Tolerance      0.0027 s on each time

    """
  with_tool(() => { expect run_on(file) == CommandResult { stdout } })
}

test "with a switch, the design is chosen by its short shot" with scenarios {
  var file = gated_file(
    [("lid", 4.0), ("tray", 8.4)],
    Switch { at_percent: 97.0, hold_mpa: 15.0 },
    limit_mpa: 40.0,
  )
  file.cutters_mm.extend([1.2, 1.44])
  stdout = """
    Tried all 9 designs.

    Channel    Cutter
    sprue        4 mm
    lid gate     1 mm
    tray gate  1.2 mm

    Order  Cavity  Short shot   Full at
        1  lid          97.8%  1.3035 s
        2  tray         96.6%  1.3229 s

    Short shot     1.2% apart at the switch, within the 2% goal
    Switch         1.2658 s, to 15 MPa
    Peak pressure  21.22 MPa, limit 40 MPa
    Waste          0.630 cm3, 4.8% of the shot
    Tolerance      0.0033 s on each time

    """
  with_tool(() => { expect run_on(file) == CommandResult { stdout } })
}

test "a short shot is taken of cavities that have walls, in a melt that thins" with scenarios {
  var file = walled_file()
  file.machine.switch = Switch { at_percent: 95.0, hold_mpa: 30.0 }
  file.together_percent = 10.0
  stdout = """
    Tried all 16 designs.

    Channel  Cutter
    sprue      4 mm
    left       2 mm
    right      3 mm

    Order  Cavity  Short shot   Full at
        1  tray         99.8%  1.4397 s
        2  lid          86.3%  1.7614 s

    Short shot     13.5% apart at the switch, NOT within the 10% goal
    Switch         1.4341 s, to 30 MPa
    Peak pressure  49.86 MPa, limit 100 MPa
    Waste          1.041 cm3, 6.9% of the shot
    Tolerance      0.0044 s on each time

    """
  with_tool(() => { expect run_on(file) == CommandResult { stdout } })
}

test "the short shot is taken before the switch if a cavity is full" with scenarios {
  file = gated_file(
    [("clip", 2.0), ("tray", 8.0)],
    Switch { at_percent: 95.0, hold_mpa: 25.0 },
    limit_mpa: 60.0,
  )
  stdout = """
    Tried the only design.

    Channel    Cutter
    sprue        4 mm
    clip gate    1 mm
    tray gate    1 mm

    Order  Cavity  Short shot   Full at
        1  clip        100.0%  0.4630 s
        2  tray         25.0%  1.1104 s

    Short shot     75.0% apart before the switch, NOT within the 2% goal
    Switch         1.0130 s, to 25 MPa
    Peak pressure  48.71 MPa, limit 60 MPa
    Waste          0.630 cm3, 5.9% of the shot
    Tolerance      0.0028 s on each time

    """
  with_tool(() => { expect run_on(file) == CommandResult { stdout } })
}

test "a cavity that's full within 0.25% of the switch raises the peak" with scenarios {
  file = gated_file(
    [("lid", 5.0), ("tray", 5.2)],
    Switch { at_percent: 98.0, hold_mpa: 20.0 },
    limit_mpa: 40.0,
  )
  stderr =
    "balance: Tried the only design. None is within 40 MPa, and the lowest peak is 48.71 MPa.\n"
  with_tool(() => {
    source = json.encode(file)
    expect run_command("-", input: source.replace("98", each("98", "97.79")))
      == CommandResult { exit_code: 1, stderr }
    expect run_command("-", input: source.replace("98", "97.77")).stdout.contains("28.33 MPa")
  })
}

test "a bad switch is refused, and its field is named" with scenarios {
  (field, good, bad) = each(
    ("hold_mpa", `"hold_mpa":20`, `"hold_mpa":61`),
    ("at_percent", `"at_percent":90`, `"at_percent":99.5`),
    ("together_s", `"melt"`, `"together_s":0.01,"melt"`),
  )
  file = gated_file([("cap", 10.0)], Switch { at_percent: 90.0, hold_mpa: 20.0 }, limit_mpa: 60.0)
  source = json.encode(file).replace(good, bad)
  with_tool(() => expect_refusal(run_command("-", input: source), field))
}
