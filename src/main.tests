// These tests run the real main on a simulated machine. They cover its arguments, its exit codes
// and random molds. The reports for each of the program's rules are worked out in src/worked.
import server/scenarios { CommandResult, run_command }
import ./generated { Kind }
import ./mold_file { MoldFile }
import ./printed { expect_true_report }
import ./samples { fork_json }

pub fn with_tool(scene: fn()) {
  scenarios.run(main, autostart: false, files: [("fork.json", fork_json)], scene)
}

pub fn run_on(file: MoldFile) -> CommandResult { run_command("-", input: json.encode(file)) }

const fork_report = """
  Tried all 6 designs.

  Channel  Cutter
  sprue      4 mm
  a          4 mm
  b          2 mm

  Order  Cavity   Full at
      1  big     1.7919 s
      2  small   1.7942 s

  First to last  0.0024 s, within the 0.0170 s goal
  Peak pressure  58.89 MPa, limit 100 MPa
  Waste          0.942 cm3, 5.3% of the shot
  Tolerance      0.0045 s on each time

  """

test "the report gives diameters, filling order, peak pressure and waste" with scenarios {
  with_tool(() => {
    expect run_command("fork.json") == CommandResult { stdout: fork_report }
    expect run_command("-", input: fork_json) == CommandResult { stdout: fork_report }
    expect run_command("--help").stdout.contains("usage")
  })
}

test "nothing is recommended if every design is over the pressure limit" with scenarios {
  with_tool(() => {
    stderr =
      "balance: Tried all 6 designs. None is within 11 MPa, and the lowest peak is 11.15 MPa.\n"
    expect run_command("-", input: fork_json.replace(`_mpa": 100`, `_mpa": 11`))
      == CommandResult { exit_code: 1, stderr }
  })
}

test "bad input is refused with its reason" with scenarios {
  with_tool(() => {
    expect run_command("x")
      == CommandResult { exit_code: 2, stderr: "balance: \"x\": no such file or folder\n" }
    expect run_command("-", input: fork_json.replace("3.5", "1"))
      == CommandResult { exit_code: 2, stderr: "balance: channel \"b\": no cutter fits it\n" }
    expect run_command("-", input: "\{").exit_code == 2
  })
}

test "--designs limits the search, and the report says that it wasn't complete" with scenarios {
  with_tool(() => {
    expect run_command("fork.json --designs 5").stdout.starts_with("Tried 5 of the designs")
    expect run_command("fork.json --designs 0").exit_code == 2
  })
}

test "what's printed for a random mold is true of its file" (seed: u32, kind: Kind) with scenarios {
  file = generated.any_runnable_file(seed, kind, each(false, true), each(false, true))
  with_tool(() => {
    result = run_command("- --designs 300", input: json.encode(file))
    expect result.exit_code == 0
    expect_true_report(file, result.stdout)
  })
}
