// Worked reports for a mold in which no design meets the goal.
import server/scenarios { CommandResult, run_command }
import ../main { run_on, with_tool }
import ../mold_file { Switch }
import ../samples { fork_json, lid_and_tray_file }

test "a mold that can't be balanced gets its closest design, and is told so" with scenarios {
  with_tool(() => {
    result = run_command("-", input: fork_json.replace("4, 2, 3, 2", "4, 3"))
    expect result.exit_code == 0
    expect result.stdout.contains("NOT within the 0.0170 s goal")
  })
}

test "with no switch, a missed goal doesn't get a fat sprue for nothing" with scenarios {
  stdout = """
    Tried all 125 designs.

    Channel  Cutter
    sprue      3 mm
    left       3 mm
    right      4 mm

    Order  Cavity   Full at
        1  lid     1.2454 s
        2  tray    1.2982 s

    First to last  0.0528 s, NOT within the 0.0120 s goal
    Peak pressure  18.02 MPa, limit 100 MPa
    Waste          0.982 cm3, 7.6% of the shot
    Tolerance      0.0032 s on each time

    """
  file = lid_and_tray_file([3.0, 4.0, 5.0, 6.0, 8.0])
  with_tool(() => { expect run_on(file) == CommandResult { stdout } })
}

test "with a switch, a missed goal doesn't get a fat sprue for nothing" with scenarios {
  var file = lid_and_tray_file([3.0, 4.0, 5.0, 6.0, 8.0])
  file.machine.switch = Switch { at_percent: 98.0, hold_mpa: 60.0 }
  stdout = """
    Tried all 125 designs.

    Channel  Cutter
    sprue      3 mm
    left       3 mm
    right      4 mm

    Order  Cavity  Short shot   Full at
        1  lid         100.0%  1.2454 s
        2  tray         93.4%  1.2982 s

    Short shot     6.6% apart before the switch, NOT within the 2% goal
    Switch         1.2742 s, to 60 MPa
    Peak pressure  60.00 MPa, limit 100 MPa
    Waste          0.982 cm3, 7.6% of the shot
    Tolerance      0.0032 s on each time

    """
  with_tool(() => { expect run_on(file) == CommandResult { stdout } })
}

// The smallest spread is 0.0625 s, and the margin is 0.001027 s.
test "a leaner design wins if it's just within the margin of the smallest spread" with scenarios {
  var file = lid_and_tray_file([3.0, 4.0, 5.0], tray_cm3: 6.27)
  file.step_down = true
  stdout = """
    Tried all 14 designs.

    Channel  Cutter
    sprue      4 mm
    left       3 mm
    right      4 mm

    Order  Cavity   Full at
        1  tray    1.0728 s
        2  lid     1.1362 s

    First to last  0.0634 s, NOT within the 0.0103 s goal
    Peak pressure  18.28 MPa, limit 100 MPa
    Waste          1.092 cm3, 9.6% of the shot
    Tolerance      0.0028 s on each time

    """
  with_tool(() => { expect run_on(file) == CommandResult { stdout } })
}

test "a leaner design loses if it's just beyond the margin of the smallest spread" with scenarios {
  stdout = """
    Tried all 27 designs.

    Channel  Cutter
    sprue      3 mm
    left       4 mm
    right      5 mm

    Order  Cavity   Full at
        1  lid     1.1145 s
        2  tray    1.1760 s

    First to last  0.0615 s, NOT within the 0.0103 s goal
    Peak pressure  13.32 MPa, limit 100 MPa
    Waste          1.500 cm3, 12.8% of the shot
    Tolerance      0.0029 s on each time

    """
  file = lid_and_tray_file([3.0, 4.0, 5.0], tray_cm3: 6.26)
  with_tool(() => { expect run_on(file) == CommandResult { stdout } })
}
