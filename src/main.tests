// These tests run the real main on a simulated machine. They cover its arguments, its exit codes
// and random molds. The reports for each of the program's rules are worked out in src/worked.
import server/scenarios { CommandResult, run_command, write_file }
import ./generated { Kind }
import ./melt { Point }
import ./mold_file { MoldFile }
import ./printed { expect_true_report }
import ./samples { fork_json, lid_and_tray_file, named_file, walled_file }

pub fn with_tool(scene: fn()) {
  scenarios.run(main, autostart: false, files: [("fork.json", fork_json)], scene)
}

pub fn run_on(file: MoldFile) -> CommandResult { run_command("-", input: json.encode(file)) }

pub fn expect_refusal(result: CommandResult, reason: Str) {
  expect result.exit_code == 2 and result.stdout == "" and result.stderr.contains(reason)
}

const fork_report = """
  Tried all 6 designs.

  Channel  Cutter
  sprue      4 mm
  a          4 mm
  b          2 mm

  Order  Cavity   Full at
      1  big     1.7919 s
      2  small   1.7942 s

  First to last  0.0024 s, within the 0.0170 s goal
  Peak pressure  58.89 MPa, limit 100 MPa
  Waste          0.942 cm3, 5.3% of the shot
  Tolerance      0.0045 s on each time

  """

test "the report gives diameters, filling order, peak pressure and waste" with scenarios {
  with_tool(() => {
    expect run_command("fork.json") == CommandResult { stdout: fork_report }
    expect run_command("-", input: fork_json) == CommandResult { stdout: fork_report }
    expect run_command("--help").stdout.contains("usage")
  })
}

test "Chinese names line up in the report's columns" with scenarios {
  file = MoldFile { ..walled_file(["主流道", "左", "右", "盖", "托盘"]), together_s: 0.1 }
  stdout = """
    Tried all 16 designs.

    Channel  Cutter
    主流道     4 mm
    左         2 mm
    右         3 mm

    Order  Cavity   Full at
        1  托盘    1.4365 s
        2  盖      1.5041 s

    First to last  0.0676 s, within the 0.1000 s goal
    Peak pressure  51.22 MPa, limit 100 MPa
    Waste          1.041 cm3, 6.9% of the shot
    Tolerance      0.0038 s on each time

    """
  with_tool(() => {
    write_file("mold.json", json.encode(file))
    expect run_command("mold.json") == CommandResult { stdout }
  })
}

test "nothing is recommended if every design is over the pressure limit" with scenarios {
  with_tool(() => {
    stderr =
      "balance: Tried all 6 designs. None is within 11 MPa, and the lowest peak is 11.15 MPa.\n"
    expect run_command("-", input: fork_json.replace(`_mpa": 100`, `_mpa": 11`))
      == CommandResult { exit_code: 1, stderr }
  })
}

// Sharing the flow, they'd need 17.61 MPa.
test "with no switch, twins are refused if one of them can't take the whole flow" with scenarios {
  file = named_file(
    [3.0],
    [("sprue", none, 20.0), ("left", "sprue", 30.0), ("right", "sprue", 30.0)],
    [("lid", "left", 4.0), ("tray", "right", 4.0)],
    limit_mpa: 20.0,
  )
  stderr =
    "balance: Tried the only design. None is within 20 MPa, and the lowest peak is 25.16 MPa.\n"
  with_tool(() => {
    expect run_on(file) == CommandResult { exit_code: 1, stderr }
  })
}

test "bad input is refused with its reason" with scenarios {
  with_tool(() => {
    expect run_command("x")
      == CommandResult { exit_code: 2, stderr: "balance: \"x\": no such file or folder\n" }
    expect run_command("-", input: fork_json.replace("3.5", "1"))
      == CommandResult { exit_code: 2, stderr: "balance: channel \"b\": no cutter fits it\n" }
    expect run_command("-", input: "\{").exit_code == 2
  })
}

test "a melt whose viscosity falls too steeply is refused" with scenarios {
  var file = lid_and_tray_file([3.0, 4.0, 5.0, 6.0, 8.0])
  file.melt = [
    Point { shear_per_s: 1.0, viscosity_pa_s: 80.0 },
    Point { shear_per_s: 10.0, viscosity_pa_s: 10.0 },
  ]
  with_tool(() => expect_refusal(run_on(file), "viscosity falls too steeply"))
}

test "two cavities on one gate are refused" with scenarios {
  var file = lid_and_tray_file([3.0, 4.0, 5.0, 6.0, 8.0])
  file.cavities[1].from = "left"
  with_tool(() => expect_refusal(run_on(file), `cavity "tray": "left" feeds something else`))
}

test "--designs limits the search, and the report says that it wasn't complete" with scenarios {
  with_tool(() => {
    expect run_command("fork.json --designs 5").stdout.starts_with("Tried 5 of the designs")
    expect run_command("fork.json --designs 0").exit_code == 2
  })
}

test "a search of one design recommends the widest" with scenarios {
  source = json.encode(lid_and_tray_file([3.0, 4.0, 5.0, 6.0, 8.0]))
  stdout = """
    Tried 1 of the designs (--designs tries more).

    Channel  Cutter
    sprue      8 mm
    left       8 mm
    right      8 mm

    Order  Cavity   Full at
        1  lid     1.0622 s
        2  tray    1.7027 s

    First to last  0.6404 s, NOT within the 0.0120 s goal
    Peak pressure  0.70 MPa, limit 100 MPa
    Waste          5.027 cm3, 29.5% of the shot
    Tolerance      0.0043 s on each time

    """
  with_tool(() => {
    expect run_command("- -n 1", input: source) == CommandResult { stdout }
  })
}

test "what's printed for a random mold is true of its file" (seed: u32, kind: Kind) with scenarios {
  file = generated.any_runnable_file(seed, kind, each(false, true), each(false, true))
  with_tool(() => {
    result = run_command("- --designs 300", input: json.encode(file))
    expect result.exit_code == 0
    expect_true_report(file, result.stdout)
  })
}
