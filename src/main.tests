// These tests run the real main on a simulated machine.
import server/scenarios { CommandResult, run_command }
import ./generated { Kind }
import ./mold_file { MoldFile, Switch }
import ./printed { expect_true_report }
import ./samples { fork_json, gated_file, lid_and_tray_file, named_file }

fn with_tool(scene: fn()) {
  scenarios.run(main, autostart: false, files: [("fork.json", fork_json)], scene)
}

const fork_report = """
  Tried all 6 designs.

  Channel  Cutter
  sprue      4 mm
  a          4 mm
  b          2 mm

  Order  Cavity   Full at
      1  big     1.7919 s
      2  small   1.7942 s

  First to last  0.0024 s, within the 0.0170 s goal
  Peak pressure  58.89 MPa, limit 100 MPa
  Waste          0.942 cm3, 5.3% of the shot
  Tolerance      0.0045 s on each time

  """

test "the report gives diameters, filling order, peak pressure and waste" with scenarios {
  with_tool(() => {
    expect run_command("fork.json") == CommandResult { stdout: fork_report }
    expect run_command("-", input: fork_json) == CommandResult { stdout: fork_report }
    expect run_command("--help").stdout.contains("usage")
  })
}

test "a mold that can't be balanced gets its closest design, and is told so" with scenarios {
  with_tool(() => {
    result = run_command("-", input: fork_json.replace("4, 2, 3, 2", "4, 3"))
    expect result.exit_code == 0
    expect result.stdout.contains("NOT within the 0.0170 s goal")
  })
}

test "the verdict turns at the goal" with scenarios {
  with_tool(() => {
    (goal, verdict) = each(("0.0025", "s, within the"), ("0.0023", "s, NOT within the"))
    source = fork_json.replace(`"melt"`, "\"together_s\": {goal}, \"melt\"")
    expect run_command("-", input: source).stdout.contains("0.0024 {verdict} {goal} s goal")
  })
}

test "a quick shot's times have enough places to keep to the tolerance" with scenarios {
  with_tool(() => {
    source =
      fork_json.replace(`_s": 10, "max_pressure_mpa": 100`, `_s": 2000, "max_pressure_mpa": 2e4`)
    stdout = run_command("-", input: source).stdout
    expect stdout.contains("1  big     0.008959 s\n    2  small   0.008971 s\n")
    expect stdout.contains("0.000012 s, within the 0.000085 s goal")
    expect stdout.contains("0.000022 s on each time")
  })
}

test "a peak that's just within the limit isn't shown as over it" with scenarios {
  with_tool(() => {
    result = run_command("-", input: fork_json.replace(`_mpa": 100`, `_mpa": 58.888`))
    expect result.stdout.contains("58.888 MPa, limit 58.888 MPa")
  })
}

test "nothing is recommended if every design is over the pressure limit" with scenarios {
  with_tool(() => {
    stderr =
      "balance: Tried all 6 designs. None is within 11 MPa, and the lowest peak is 11.15 MPa.\n"
    expect run_command("-", input: fork_json.replace(`_mpa": 100`, `_mpa": 11`))
      == CommandResult { exit_code: 1, stderr }
  })
}

test "bad input is refused with its reason" with scenarios {
  with_tool(() => {
    expect run_command("x")
      == CommandResult { exit_code: 2, stderr: "balance: \"x\": no such file or folder\n" }
    expect run_command("-", input: fork_json.replace("3.5", "1"))
      == CommandResult { exit_code: 2, stderr: "balance: channel \"b\": no cutter fits it\n" }
    expect run_command("-", input: "\{").exit_code == 2
  })
}

test "--designs limits the search, and the report says that it wasn't complete" with scenarios {
  with_tool(() => {
    expect run_command("fork.json --designs 5").stdout.starts_with("Tried 5 of the designs")
    expect run_command("fork.json --designs 0").exit_code == 2
  })
}

fn run_on(file: MoldFile) -> CommandResult { run_command("-", input: json.encode(file)) }

test "a low holding pressure slows the end of the shot" with scenarios {
  file = gated_file([("cap", 10.0)], Switch { at_percent: 90.0, hold_mpa: 20.0 }, limit_mpa: 60.0)
  stdout = """
    Tried the only design.

    Channel   Cutter
    sprue       4 mm
    cap gate    1 mm

    Order  Cavity  Short shot   Full at
        1  cap          90.0%  1.2064 s

    Short shot     0.0% apart at the switch, within the 2% goal
    Switch         0.9629 s, to 20 MPa
    Peak pressure  48.71 MPa, limit 60 MPa
    Waste          0.629 cm3, 5.9% of the shot
    Tolerance      0.0030 s on each time

    """
  with_tool(() => { expect run_on(file) == CommandResult { stdout } })
}

test "a high holding pressure is the peak, and gives no more flow" with scenarios {
  var file = gated_file(
    [("lid", 5.24), ("tray", 5.1)],
    Switch { at_percent: 96.0, hold_mpa: 55.0 },
    limit_mpa: 60.0,
  )
  file.together_percent = 3.0
  stdout = """
    Tried the only design.

    Channel    Cutter
    sprue        4 mm
    lid gate     1 mm
    tray gate    1 mm

    Order  Cavity  Short shot   Full at
        1  tray         97.3%  1.0830 s
        2  lid          94.7%  1.0970 s

    Short shot     2.6% apart at the switch, within the 3% goal
    Switch         1.0556 s, to 55 MPa
    Peak pressure  55.00 MPa, limit 60 MPa
    Waste          0.630 cm3, 5.7% of the shot
    Tolerance      0.0027 s on each time

    """
  with_tool(() => { expect run_on(file) == CommandResult { stdout } })
}

test "with a switch, the design is chosen by its short shot" with scenarios {
  var file = gated_file(
    [("lid", 4.0), ("tray", 8.4)],
    Switch { at_percent: 97.0, hold_mpa: 15.0 },
    limit_mpa: 40.0,
  )
  file.cutters_mm.extend([1.2, 1.44])
  stdout = """
    Tried all 9 designs.

    Channel    Cutter
    sprue        4 mm
    lid gate     1 mm
    tray gate  1.2 mm

    Order  Cavity  Short shot   Full at
        1  lid          97.8%  1.3035 s
        2  tray         96.6%  1.3229 s

    Short shot     1.2% apart at the switch, within the 2% goal
    Switch         1.2658 s, to 15 MPa
    Peak pressure  21.22 MPa, limit 40 MPa
    Waste          0.630 cm3, 4.8% of the shot
    Tolerance      0.0033 s on each time

    """
  with_tool(() => { expect run_on(file) == CommandResult { stdout } })
}

test "the short shot is taken before the switch if a cavity is full" with scenarios {
  file = gated_file(
    [("clip", 2.0), ("tray", 8.0)],
    Switch { at_percent: 95.0, hold_mpa: 25.0 },
    limit_mpa: 60.0,
  )
  stdout = """
    Tried the only design.

    Channel    Cutter
    sprue        4 mm
    clip gate    1 mm
    tray gate    1 mm

    Order  Cavity  Short shot   Full at
        1  clip        100.0%  0.4630 s
        2  tray         25.0%  1.1104 s

    Short shot     75.0% apart before the switch, NOT within the 2% goal
    Switch         1.0130 s, to 25 MPa
    Peak pressure  48.71 MPa, limit 60 MPa
    Waste          0.630 cm3, 5.9% of the shot
    Tolerance      0.0028 s on each time

    """
  with_tool(() => { expect run_on(file) == CommandResult { stdout } })
}

test "a cavity that's full within 0.25% of the switch raises the peak" with scenarios {
  var file = gated_file(
    [("lid", 5.0), ("tray", 5.2)],
    Switch { at_percent: 98.0, hold_mpa: 20.0 },
    limit_mpa: 40.0,
  )
  stderr =
    "balance: Tried the only design. None is within 40 MPa, and the lowest peak is 48.71 MPa.\n"
  with_tool(() => {
    source = json.encode(file)
    expect run_command("-", input: source.replace("98", each("98", "97.79")))
      == CommandResult { exit_code: 1, stderr }
    expect run_command("-", input: source.replace("98", "97.77")).stdout.contains("28.33 MPa")
  })
}

test "a bad switch is refused, and its field is named" with scenarios {
  (field, good, bad) = each(
    ("hold_mpa", `"hold_mpa":20`, `"hold_mpa":61`),
    ("at_percent", `"at_percent":90`, `"at_percent":99.5`),
    ("together_s", `"melt"`, `"together_s":0.01,"melt"`),
  )
  source = json.encode(
    gated_file([("cap", 10.0)], Switch { at_percent: 90.0, hold_mpa: 20.0 }, limit_mpa: 60.0)
  ).replace(good, bad)
  with_tool(() => {
    result = run_command("-", input: source)
    expect result.exit_code == 2 and result.stdout == "" and result.stderr.contains(field)
  })
}

test "a peak that's the holding pressure isn't rounded up past it" with scenarios {
  var file =
    gated_file([("cap", 10.0)], Switch { at_percent: 90.0, hold_mpa: 64.4 }, limit_mpa: 70.0)
  with_tool(() => {
    expect run_on(file).stdout.contains("to 64.4 MPa\nPeak pressure  64.40 MPa")
  })
}

// The lid and the tray, stepping down, with a goal that's easily met.
fn stepped_file(limit_mpa: F64 = 100.0) -> MoldFile {
  file = lid_and_tray_file([3.0, 4.0, 5.0], limit_mpa: limit_mpa)
  MoldFile { ..file, step_down: true, together_s: 0.2 }
}

test "with step_down, only the designs that step down count" with scenarios {
  stdout = """
    Tried all 14 designs.

    Channel  Cutter
    sprue      4 mm
    left       3 mm
    right      4 mm

    Order  Cavity   Full at
        1  lid     1.2564 s
        2  tray    1.3092 s

    First to last  0.0528 s, within the 0.2000 s goal
    Peak pressure  11.15 MPa, limit 100 MPa
    Waste          1.092 cm3, 8.3% of the shot
    Tolerance      0.0033 s on each time

    """
  with_tool(() => {
    expect run_command(each("-", "- --designs 14"), input: json.encode(stepped_file()))
      == CommandResult { stdout }
  })
}

test "a search that's cut short steps down too" with scenarios {
  (file, budget) = (stepped_file(), each(1, 2, 13))
  with_tool(() => {
    stdout = run_command("- --designs {budget}", input: json.encode(file)).stdout
    expect stdout.starts_with("Tried {budget} of the designs")
    expect_true_report(file, stdout)
  })
}

test "without step_down, a runner may be wider than the sprue" with scenarios {
  source = json.encode(stepped_file())
  stdout = """
    Tried all 27 designs.

    Channel  Cutter
    sprue      3 mm
    left       3 mm
    right      4 mm

    Order  Cavity   Full at
        1  lid     1.2454 s
        2  tray    1.2982 s

    First to last  0.0528 s, within the 0.2000 s goal
    Peak pressure  18.02 MPa, limit 100 MPa
    Waste          0.982 cm3, 7.6% of the shot
    Tolerance      0.0032 s on each time

    """
  with_tool(() => {
    field = each(`"step_down":false,`, `"step_down":null,`, "")
    expect run_command("-", input: source.replace(`"step_down":true,`, field))
      == CommandResult { stdout }
  })
}

test "with a switch, a design that steps down is chosen by its short shot" with scenarios {
  var file = named_file(
    [2.0, 3.0, 4.0, 5.0],
    [
      ("sprue", none, 40.0),
      ("main", "sprue", 25.0),
      ("a", "main", 20.0),
      ("b", "main", 45.0),
      ("c", "sprue", 60.0),
      ("c gate", "c", 1.0),
    ],
    [("cap", "a", 3.0), ("base", "b", 9.0), ("ring", "c gate", 5.0)],
  )
  file.machine.switch = Switch { at_percent: 95.0, hold_mpa: 20.0 }
  file.step_down = true
  file.together_percent = 2.0
  file.channels[0].min_mm = 5.0
  file.channels[5].max_mm = 3.0
  stdout = """
    Tried all 210 designs.

    Channel  Cutter
    sprue      5 mm
    main       5 mm
    a          3 mm
    b          5 mm
    c          4 mm
    c gate     3 mm

    Order  Cavity  Short shot   Full at
        1  base         99.9%  1.9235 s
        2  cap          89.3%  1.9922 s
        3  ring         89.7%  2.0062 s

    Short shot     10.6% apart at the switch, NOT within the 2% goal
    Switch         1.9212 s, to 20 MPa
    Peak pressure  20.00 MPa, limit 100 MPa
    Waste          3.062 cm3, 15.3% of the shot
    Tolerance      0.0050 s on each time

    """
  with_tool(() => { expect run_on(file) == CommandResult { stdout } })
}

test "a channel may be as wide as its feeder" with scenarios {
  var file =
    named_file([4.0], [("sprue", none, 50.0), ("runner", "sprue", 30.0)], [("cap", "runner", 10.0)])
  file.step_down = true
  file.together_s = 0.01
  stdout = """
    Tried the only design.

    Channel  Cutter
    sprue      4 mm
    runner     4 mm

    Order  Cavity   Full at
        1  cap     1.1005 s

    First to last  0.0000 s, within the 0.0100 s goal
    Peak pressure  12.74 MPa, limit 100 MPa
    Waste          1.005 cm3, 9.1% of the shot
    Tolerance      0.0028 s on each time

    """
  with_tool(() => { expect run_on(file) == CommandResult { stdout } })
}

test "the lowest peak is that of the designs that step down" with scenarios {
  file = stepped_file(limit_mpa: 3.0)
  stderr = "balance: Tried all 14 designs. None is within 3 MPa, and the lowest peak is 4.57 MPa.\n"
  with_tool(() => {
    expect run_on(file) == CommandResult { exit_code: 1, stderr }
  })
}

test "a step_down that's neither true nor false is refused by name" with scenarios {
  with_tool(() => {
    result = run_command("-", input: json.encode(stepped_file()).replace("true", `"yes"`))
    expect result.exit_code == 2 and result.stdout == "" and result.stderr.contains("step_down")
  })
}

test "a missed goal doesn't get a fat sprue for nothing" with scenarios {
  stdout = """
    Tried all 125 designs.

    Channel  Cutter
    sprue      3 mm
    left       3 mm
    right      4 mm

    Order  Cavity   Full at
        1  lid     1.2454 s
        2  tray    1.2982 s

    First to last  0.0528 s, NOT within the 0.0120 s goal
    Peak pressure  18.02 MPa, limit 100 MPa
    Waste          0.982 cm3, 7.6% of the shot
    Tolerance      0.0032 s on each time

    """
  file = lid_and_tray_file([3.0, 4.0, 5.0, 6.0, 8.0])
  with_tool(() => { expect run_on(file) == CommandResult { stdout } })
}

test "nor does a short shot's missed goal" with scenarios {
  var file = lid_and_tray_file([3.0, 4.0, 5.0, 6.0, 8.0])
  file.machine.switch = Switch { at_percent: 98.0, hold_mpa: 60.0 }
  stdout = """
    Tried all 125 designs.

    Channel  Cutter
    sprue      3 mm
    left       3 mm
    right      4 mm

    Order  Cavity  Short shot   Full at
        1  lid         100.0%  1.2454 s
        2  tray         93.4%  1.2982 s

    Short shot     6.6% apart before the switch, NOT within the 2% goal
    Switch         1.2742 s, to 60 MPa
    Peak pressure  60.00 MPa, limit 100 MPa
    Waste          0.982 cm3, 7.6% of the shot
    Tolerance      0.0032 s on each time

    """
  with_tool(() => { expect run_on(file) == CommandResult { stdout } })
}

// The smallest spread is 0.0625 s, and the margin is 0.001027 s.
test "a design that's just within the margin wins by wasting less" with scenarios {
  var file = lid_and_tray_file([3.0, 4.0, 5.0], tray_cm3: 6.27)
  file.step_down = true
  stdout = """
    Tried all 14 designs.

    Channel  Cutter
    sprue      4 mm
    left       3 mm
    right      4 mm

    Order  Cavity   Full at
        1  tray    1.0728 s
        2  lid     1.1362 s

    First to last  0.0634 s, NOT within the 0.0103 s goal
    Peak pressure  18.28 MPa, limit 100 MPa
    Waste          1.092 cm3, 9.6% of the shot
    Tolerance      0.0028 s on each time

    """
  with_tool(() => { expect run_on(file) == CommandResult { stdout } })
}

test "a design that's just beyond the margin loses, though it wastes less" with scenarios {
  stdout = """
    Tried all 27 designs.

    Channel  Cutter
    sprue      3 mm
    left       4 mm
    right      5 mm

    Order  Cavity   Full at
        1  lid     1.1145 s
        2  tray    1.1760 s

    First to last  0.0615 s, NOT within the 0.0103 s goal
    Peak pressure  13.32 MPa, limit 100 MPa
    Waste          1.500 cm3, 12.8% of the shot
    Tolerance      0.0029 s on each time

    """
  file = lid_and_tray_file([3.0, 4.0, 5.0], tray_cm3: 6.26)
  with_tool(() => { expect run_on(file) == CommandResult { stdout } })
}

test "a gap that just misses the goal gets the place that shows it" with scenarios {
  var file = gated_file(
    [("lid", 5.21), ("tray", 5.1)],
    Switch { at_percent: 96.0, hold_mpa: 55.0 },
    limit_mpa: 100.0,
  )
  stdout = """
    Tried the only design.

    Channel    Cutter
    sprue        4 mm
    lid gate     1 mm
    tray gate    1 mm

    Order  Cavity  Short shot   Full at
        1  tray         97.0%  1.0830 s
        2  lid          95.0%  1.0940 s

    Short shot     2.05% apart at the switch, NOT within the 2% goal
    Switch         1.0527 s, to 55 MPa
    Peak pressure  55.00 MPa, limit 100 MPa
    Waste          0.630 cm3, 5.8% of the shot
    Tolerance      0.0027 s on each time

    """
  with_tool(() => { expect run_on(file) == CommandResult { stdout } })
}

test "a gap that just meets the goal isn't rounded up past it" with scenarios {
  var file = gated_file(
    [("lid", 5.25), ("tray", 5.1)],
    Switch { at_percent: 96.0, hold_mpa: 55.0 },
    limit_mpa: 60.0,
  )
  file.together_percent = 2.79
  with_tool(() => {
    expect run_on(file).stdout.contains("2.78% apart at the switch, within the 2.79% goal")
  })
}

// The exact spread is 0.052791 s. The lanes find 0.052782 s, which is well within the tolerance.
test "with no switch, a near miss adds a place to both times on its line" with scenarios {
  file = MoldFile { ..lid_and_tray_file([3.0, 4.0]), together_s: 0.05276 }
  stdout = """
    Tried all 8 designs.

    Channel  Cutter
    sprue      3 mm
    left       3 mm
    right      4 mm

    Order  Cavity   Full at
        1  lid     1.2454 s
        2  tray    1.2982 s

    First to last  0.05278 s, NOT within the 0.05276 s goal
    Peak pressure  18.02 MPa, limit 100 MPa
    Waste          0.982 cm3, 7.6% of the shot
    Tolerance      0.0032 s on each time

    """
  with_tool(() => { expect run_on(file) == CommandResult { stdout } })
}

// The tray's gate runs at 39,931 /s, and the lid's at 32,858 /s.
test "the report ends with a warning if a channel runs beyond the melt's curve" with scenarios {
  (last_shear_per_s, warning) = each(
    (10_000.0, "Melt curve     ends at 10,000 /s, but tray gate runs at 39,931 /s\n"),
    (39_929.5, "Melt curve     ends at 39,930 /s, but tray gate runs at 39,931 /s\n"),
    (40_000.0, ""),
  )
  usual = """
    Tried the only design.

    Channel    Cutter
    sprue        4 mm
    lid gate     1 mm
    tray gate  1.2 mm

    Order  Cavity   Full at
        1  lid     1.2925 s
        2  tray    1.3030 s

    First to last  0.0105 s, within the 0.0124 s goal
    Peak pressure  27.61 MPa, limit 100 MPa
    Waste          0.630 cm3, 4.8% of the shot
    Tolerance      0.0033 s on each time

    """
  file = samples.sheared_file((4.0, 8.4), 1.2, last_shear_per_s)
  with_tool(() => {
    expect run_on(file) == CommandResult { stdout: usual + warning }
  })
}

test "what's printed for a random mold is true of its file" (seed: u32, kind: Kind) with scenarios {
  file = generated.any_runnable_file(seed, kind, each(false, true), each(false, true))
  with_tool(() => {
    result = run_command("- --designs 300", input: json.encode(file))
    expect result.exit_code == 0
    expect_true_report(file, result.stdout)
  })
}
