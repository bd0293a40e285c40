// Worked reports for a mold in which no channel may be wider than its feeder.
import json
import server/scenarios { CommandResult, run_command }
import ../main { expect_refusal, run_on, with_tool }
import ../mold_file { MoldFile, Switch }
import ../printed { expect_true_report }
import ../samples { lid_and_tray_file, named_file }

// The lid and the tray, stepping down, with a goal that's easily met.
fn stepped_file(limit_mpa: F64 = 100.0) -> MoldFile {
  file = lid_and_tray_file([3.0, 4.0, 5.0], limit_mpa: limit_mpa)
  MoldFile { ..file, step_down: true, together_s: 0.2 }
}

test "with step_down, only the designs that step down count" with scenarios {
  stdout = """
    Tried all 14 designs.

    Channel  Cutter
    sprue      4 mm
    left       3 mm
    right      4 mm

    Order  Cavity   Full at
        1  lid     1.2564 s
        2  tray    1.3092 s

    First to last  0.0528 s, within the 0.2000 s goal
    Peak pressure  11.15 MPa, limit 100 MPa
    Waste          1.092 cm3, 8.3% of the shot
    Tolerance      0.0033 s on each time

    """
  with_tool(() => {
    expect run_command(each("-", "- --designs 14"), input: json.encode(stepped_file()))
      == CommandResult { stdout }
  })
}

test "with step_down, a search that's cut short recommends a design that steps down"
    with scenarios {
  (file, budget) = (stepped_file(), each(1, 2, 13))
  with_tool(() => {
    stdout = run_command("- --designs {budget}", input: json.encode(file)).stdout
    expect stdout.starts_with("Tried {budget} of the designs")
    expect_true_report(file, stdout)
  })
}

test "without step_down, a runner may be wider than the sprue" with scenarios {
  source = json.encode(stepped_file())
  stdout = """
    Tried all 27 designs.

    Channel  Cutter
    sprue      3 mm
    left       3 mm
    right      4 mm

    Order  Cavity   Full at
        1  lid     1.2454 s
        2  tray    1.2982 s

    First to last  0.0528 s, within the 0.2000 s goal
    Peak pressure  18.02 MPa, limit 100 MPa
    Waste          0.982 cm3, 7.6% of the shot
    Tolerance      0.0032 s on each time

    """
  with_tool(() => {
    field = each(`"step_down":false,`, `"step_down":null,`, "")
    expect run_command("-", input: source.replace(`"step_down":true,`, field))
      == CommandResult { stdout }
  })
}

test "with a switch, a design that steps down is chosen by its short shot" with scenarios {
  var file = named_file(
    [2.0, 3.0, 4.0, 5.0],
    [
      ("sprue", none, 40.0),
      ("main", "sprue", 25.0),
      ("a", "main", 20.0),
      ("b", "main", 45.0),
      ("c", "sprue", 60.0),
      ("c gate", "c", 1.0),
    ],
    [("cap", "a", 3.0), ("base", "b", 9.0), ("ring", "c gate", 5.0)],
  )
  file.machine.switch = Switch { at_percent: 95.0, hold_mpa: 20.0 }
  file.step_down = true
  file.together_percent = 2.0
  file.channels[0].min_mm = 5.0
  file.channels[5].max_mm = 3.0
  stdout = """
    Tried all 210 designs.

    Channel  Cutter
    sprue      5 mm
    main       5 mm
    a          3 mm
    b          5 mm
    c          4 mm
    c gate     3 mm

    Order  Cavity  Short shot   Full at
        1  base         99.9%  1.9235 s
        2  cap          89.3%  1.9922 s
        3  ring         89.7%  2.0062 s

    Short shot     10.6% apart at the switch, NOT within the 2% goal
    Switch         1.9212 s, to 20 MPa
    Peak pressure  20.00 MPa, limit 100 MPa
    Waste          3.062 cm3, 15.3% of the shot
    Tolerance      0.0050 s on each time

    """
  with_tool(() => { expect run_on(file) == CommandResult { stdout } })
}

test "with step_down, a channel may be as wide as its feeder" with scenarios {
  var file =
    named_file([4.0], [("sprue", none, 50.0), ("runner", "sprue", 30.0)], [("cap", "runner", 10.0)])
  file.step_down = true
  file.together_s = 0.01
  stdout = """
    Tried the only design.

    Channel  Cutter
    sprue      4 mm
    runner     4 mm

    Order  Cavity   Full at
        1  cap     1.1005 s

    First to last  0.0000 s, within the 0.0100 s goal
    Peak pressure  12.74 MPa, limit 100 MPa
    Waste          1.005 cm3, 9.1% of the shot
    Tolerance      0.0028 s on each time

    """
  with_tool(() => { expect run_on(file) == CommandResult { stdout } })
}

test "with step_down, the lowest peak is that of the designs that step down" with scenarios {
  file = stepped_file(limit_mpa: 3.0)
  stderr = "balance: Tried all 14 designs. None is within 3 MPa, and the lowest peak is 4.57 MPa.\n"
  with_tool(() => {
    expect run_on(file) == CommandResult { exit_code: 1, stderr }
  })
}

test "a step_down that's neither true nor false is refused by name" with scenarios {
  source = json.encode(stepped_file()).replace("true", `"yes"`)
  with_tool(() => expect_refusal(run_command("-", input: source), "step_down"))
}

test "with step_down, a channel that must be wider than its feeder is refused" with scenarios {
  var file = lid_and_tray_file([3.0, 4.0, 5.0, 6.0, 8.0])
  file.step_down = true
  file.channels[0].max_mm = 4.0
  file.channels[2].min_mm = 5.0
  reason = `channel "right": no cutter fits it, since with "step_down" it can be at most 4 mm`
  with_tool(() => expect_refusal(run_on(file), reason))
}
