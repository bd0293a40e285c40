import json
import ./samples { fork_json, mold_of, remote_json, with_step_down, with_switch }

test "a file becomes a tree, with the cutters that may cut each channel" {
  mold = mold_of(fork_json)
  expect mold.cutters_mm == [2.0, 3.0, 4.0]
  expect mold.channels.map(channel => (channel.narrowest, channel.widest))
    == [(2, 2), (0, 2), (0, 1)]
  expect mold.channels.map(channel => channel.feeder) == [none, 0, 0]
  expect mold.channels.map(channel => channel.feeds) == [:channels([1, 2]), :cavity(0), :cavity(1)]
  expect mold.cavities.map(cavity => cavity.route) == [[1, 0], [2, 0]]
  expect mold_of(remote_json).cavities.size == 4
}

test "together is 1% of the cavities' time, unless the file says" {
  expect mold_of(fork_json).together.is_near(0.017, 1e-12)
  expect mold_of(fork_json.replace(`"melt"`, `"together_s": 0.2, "melt"`)).together == 0.2
}

fn refusal(part: Str, replacement: Str, source: Str = fork_json) -> Text {
  _ = mold_of(source.replace(part, replacement)) catch e {
    return match e {
      Invalid(invalid) => invalid.message
      json.Error(error) => "{error}"
    }
  }

  "accepted"
}

test "channels that aren't a tree are refused" {
  expect refusal(`"name": "b"`, `"name": "a"`) == `channel "a": its name is used twice`
  expect refusal(`"a", "from": "sprue"`, `"a", "from": "a"`)
    == `channel "a": no channel above it is named "a"`
  expect refusal(`"sprue", "length_mm": 50`, `"sprue", "from": "b", "length_mm": 50`)
    == `channel "sprue": no channel above it is named "b"`
  expect refusal(`"a", "from": "sprue"`, `"a"`)
    == `channel "a": it needs a "from", since only the first channel is the sprue`
  expect refusal(`3.5 }`, `3.5 }, { "name": "c", "from": "sprue", "length_mm": 1 }`)
    == `channel "c": it feeds nothing`
}

test "each cavity needs its own name and its own gate" {
  expect refusal(`"small"`, `"big"`) == `cavity "big": its name is used twice`
  expect refusal(`"from": "b"`, `"from": "c"`) == `cavity "small": no channel is named "c"`
  gate = each("a", "sprue")
  expect refusal(`"from": "b"`, "\"from\": \"{gate}\"")
    == "cavity \"small\": \"{gate}\" feeds something else, so give it its own gate"
}

test "a channel that the shop can't cut is refused" {
  expect refusal(`"min_mm": 4`, `"min_mm": 4.5`) == `channel "sprue": no cutter fits it`
  expect refusal(`3.5`, `2, "min_mm": 3`) == `channel "b": no cutter fits it`
  expect refusal(`[4, 2, 3, 2]`, `[]`) == `channel "sprue": no cutter fits it`
}

test "a bad number, curve or field says where it is" {
  expect refusal(`"volume_cm3": 1 `, `"volume_cm3": 0 `)
    == `"cavities[1].volume_cm3": must be from 0.001 to 100000`
  expect refusal(`{ "shear_per_s": 1, "viscosity_pa_s": 100 }`, "")
    == "melt: needs at least one point"
  expect refusal(`"max_mm"`, `"maximum"`)
    == `"channels[2]": line 8: the name at column 54 isn't allowed here`
}

test "with a switch, together is 2 points, unless the file says" {
  source = with_switch(fork_json, each(50.0, 99.0), each(1.0, 100.0))
  expect mold_of(source).together == 2.0
  goal = each(0.0, 3.5, 100.0)
  expect mold_of(source.replace(`"melt"`, "\"together_percent\": {goal}, \"melt\"")).together
    == goal
}

test "a switch needs both its numbers, each in its range" {
  source = with_switch(fork_json, 98.0, 60.0)
  expect refusal("98", each("49.9", "99.5"), source)
    == `"machine.switch.at_percent": must be from 50 to 99`
  expect refusal("60", each("0.9", "100.1"), source)
    == `"machine.switch.hold_mpa": must be from 1 to the machine's limit`
  expect refusal(`"at_percent": 98, `, "", source).contains("at_percent")
  expect refusal(`, "hold_mpa": 60`, "", source).contains("hold_mpa")
}

test "the goal is in points with a switch, and in seconds without" {
  source = with_switch(fork_json, 98.0, 60.0)
  expect refusal(`"melt"`, `"together_s": 0.01, "melt"`, source)
    == `"together_s": with a switch, give "together_percent" in its place`
  expect refusal(`"melt"`, `"together_percent": 2, "melt"`)
    == `"together_percent": needs a machine with a "switch"`
  goal = each(-0.1, 100.1)
  expect refusal(`"melt"`, "\"together_percent\": {goal}, \"melt\"", source)
    == `"together_percent": must be from 0 to 100`
}

test "step_down is true or false, and a null counts as absent" {
  expect mold_of(with_step_down(fork_json)).steps_down
  expect not mold_of(fork_json).steps_down
  expect not mold_of(with_step_down(fork_json, each("false", "null"))).steps_down
  value = each(`"yes"`, `"true"`, "1", "0", "[]", "[true]", `{}`)
  expect refusal("VALUE", value, with_step_down(fork_json, "VALUE")).contains("step_down")
}

test "to step down, a channel loses the cutters that are too wide for any on its way" {
  mold = mold_of(with_step_down(remote_json).replace(`5, "max_mm": 6`, `5, "max_mm": 5`))
  expect mold.channels.map(channel => F64(mold.cutters_mm[channel.widest]))
    == [5.0, 5.0, 5.0, 5.0, 2.5, 5.0, 2.0, 5.0, 2.5, 5.0, 2.0]
}

test "a mold is refused if none of its designs steps down" {
  (runner, wide_runner) = (`50, "min_mm": 2`, `50, "min_mm": 6.5`)
  expect refusal(runner, wide_runner, with_step_down(remote_json))
    == `channel "door runner": no cutter fits it, since with "step_down" it can be at most 6 mm`
  expect refusal(runner, wide_runner, with_step_down(remote_json, "false")) == "accepted"
  expect refusal(runner, `50, "min_mm": 6`, with_step_down(remote_json)) == "accepted"
}

test "a design that doesn't step down is allowed only without step_down" {
  source = fork_json.replace(`"min_mm": 4`, `"min_mm": 2`)
  mold = mold_of(with_step_down(source))
  expect mold.allows([1, 1, 1]) and mold.allows([2, 0, 1])
  design: List<Size> = each([1, 2, 0], [0, 0, 1])
  expect not mold.allows(design) and mold_of(source).allows(design)
}
