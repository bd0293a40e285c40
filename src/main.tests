// These tests run the real main on a simulated machine.
import random
import server/scenarios { CommandResult, run_command }
import ./generated { Kind }
import ./mold_file { MoldFile }
import ./plain
import ./samples { fork_json }

fn with_tool(scene: fn()) {
  scenarios.run(main, autostart: false, files: [("fork.json", fork_json)], scene)
}

const fork_report = """
  Tried all 6 designs.

  Channel  Cutter
  sprue      4 mm
  a          4 mm
  b          2 mm

  Order  Cavity   Full at
      1  big     1.7919 s
      2  small   1.7942 s

  First to last  0.0024 s, within the 0.0170 s goal
  Peak pressure  58.89 MPa, limit 100 MPa
  Waste          0.942 cm3, 5.3% of the shot
  Tolerance      0.0045 s on each time

  """

test "the report gives diameters, filling order, peak pressure and waste" with scenarios {
  with_tool(() => {
    expect run_command("fork.json") == CommandResult { stdout: fork_report }
    expect run_command("-", input: fork_json) == CommandResult { stdout: fork_report }
    expect run_command("--help").stdout.contains("usage")
  })
}

test "a mold that can't be balanced gets its closest design, and is told so" with scenarios {
  with_tool(() => {
    result = run_command("-", input: fork_json.replace("4, 2, 3, 2", "4, 3"))
    expect result.exit_code == 0
    expect result.stdout.contains("NOT within the 0.0170 s goal")
  })
}

test "the verdict turns at the goal" with scenarios {
  with_tool(() => {
    (goal, verdict) = each(("0.0025", "s, within the"), ("0.0023", "s, NOT within the"))
    source = fork_json.replace(`"melt"`, "\"together_s\": {goal}, \"melt\"")
    expect run_command("-", input: source).stdout.contains("0.0024 {verdict} {goal} s goal")
  })
}

test "a quick shot's times have enough places to keep to the tolerance" with scenarios {
  with_tool(() => {
    source =
      fork_json.replace(`_s": 10, "max_pressure_mpa": 100`, `_s": 2000, "max_pressure_mpa": 2e4`)
    printed = run_command("-", input: source).stdout
    expect printed.contains("1  big     0.008959 s\n    2  small   0.008971 s\n")
    expect printed.contains("0.000012 s, within the 0.000085 s goal")
    expect printed.contains("0.000022 s on each time")
  })
}

test "a peak that's just within the limit isn't shown as over it" with scenarios {
  with_tool(() => {
    result = run_command("-", input: fork_json.replace(`_mpa": 100`, `_mpa": 58.888`))
    expect result.stdout.contains("58.888 MPa, limit 58.888 MPa")
  })
}

test "nothing is recommended if every design is over the pressure limit" with scenarios {
  with_tool(() => {
    stderr =
      "balance: Tried all 6 designs. None is within 11 MPa, and the lowest peak is 11.15 MPa.\n"
    expect run_command("-", input: fork_json.replace(`_mpa": 100`, `_mpa": 11`))
      == CommandResult { exit_code: 1, stderr }
  })
}

test "bad input is refused with its reason" with scenarios {
  with_tool(() => {
    expect run_command("x")
      == CommandResult { exit_code: 2, stderr: "balance: \"x\": no such file or folder\n" }
    expect run_command("-", input: fork_json.replace("3.5", "1"))
      == CommandResult { exit_code: 2, stderr: "balance: channel \"b\": no cutter fits it\n" }
    expect run_command("-", input: "\{").exit_code == 2
  })
}

test "--designs limits the search, and the report says that it wasn't complete" with scenarios {
  with_tool(() => {
    expect run_command("fork.json --designs 5").stdout.starts_with("Tried 5 of the designs")
    expect run_command("fork.json --designs 0").exit_code == 2
  })
}

fn number(word: Str) -> F64 { word.to_float() else panic("{word} isn't a number") }

// The words of each row in one of the report's tables, with its heading.
fn rows_of(printed: Str, position: Int) -> List<List<Text>> {
  lines = printed.split_text("\n\n").list()[position].lines()
  lines.map(line => line.words().map(word => "{word}"))
}

// Judges a report by the file and the plain version alone. Rounding gets no extra allowance in a
// filling time, and may move any other number by only a small part of what it's measured against.
fn expect_true_report(file: MoldFile, printed: Str) {
  (cutters, filling, summary) = (rows_of(printed, 1), rows_of(printed, 2), rows_of(printed, 3))
  expect cutters[1..].map(row => row[0]) == file.channels.map(channel => "{channel.name}")
  diameters_mm = cutters[1..].map(row => number(row[1]))
  for at, diameter in diameters_mm {
    expect file.cutters_mm.any(cutter => cutter == diameter)
    if file.channels[at].min_mm is some(min_mm) { expect diameter >= min_mm }
    if file.channels[at].max_mm is some(max_mm) { expect diameter <= max_mm }
  }

  shot = plain.fill(file, diameters_mm)
  (tolerance_s, stated_s) = (0.0025 * shot.duration_s, number(summary[3][1]))
  expect stated_s.is_near(tolerance_s, min(0.05 * tolerance_s, 1e-4 + 1e-9 * shot.duration_s))

  times = filling[1..].map(row => number(row[2]))
  expect times.size == file.cavities.size and times.is_sorted()
  for at, cavity in file.cavities {
    place = filling[1..].find_where(row => row[1] == cavity.name) else panic("it's listed")
    expect times[place].is_near(shot.full_at_s[at], min(tolerance_s, stated_s))
  }

  expect number(summary[0][3])
    .is_near(times[times.size - 1] - times[0], min(0.2 * tolerance_s, 2e-4))
  (peak_mpa, limit_mpa) = (number(summary[1][2]), number(summary[1][5]))
  expect shot.peak_mpa <= peak_mpa * (1.0 + 1e-4)
  expect peak_mpa <= limit_mpa and limit_mpa == file.machine.max_pressure_mpa
  expect number(summary[2][1]).is_near(shot.waste_cm3, min(0.05 * shot.waste_cm3, 1e-3))
}

test "what's printed for a random mold is true of its file" (seed: u32, kind: Kind) with scenarios {
  var rng = random.new(seed)
  cavity_count = 1 + rng.below(4)
  var file = generated.any_untidy_file(edit rng, kind, cavity_count)

  // The machine can just run one design, so it can run the widest, which is always tried.
  built = mold.Mold(file)
  design = generated.any_designs(edit rng, built, 1)[0]
  needs_mpa = plain.fill(file, generated.diameters_mm(built, design)).if_last_mpa
  file.machine.max_pressure_mpa = 1.001 * (needs_mpa.max() else panic("it has a cavity"))
  with_tool(() => {
    result = run_command("- --designs 300", input: json.encode(file))
    expect result.exit_code == 0
    expect_true_report(file, result.stdout)
  })
}
