# balance

Picks the cutters that make a family mold's unequal cavities fill together. It tries 100,000 choices
of channel diameters, filling the mold under 16 at a time in SIMD lanes and on all cores. Of those
that are within the machine's pressure limit and fill together, it recommends the one that wastes
least. If none fills together, it takes the least waste among those within a margin of the smallest
spread. The margin is 0.1% of the cavities' volume divided by the flow.

    stet build -o balance
    ./balance examples/remote.json

```text
Tried 100,000 of the designs (--designs tries more).

Channel        Cutter
sprue            5 mm
left             3 mm
right            3 mm
top runner       3 mm
top gate       1.2 mm
door runner    2.5 mm
door gate      1.8 mm
base runner    4.5 mm
base gate        1 mm
button runner    3 mm
button gate    0.8 mm

Order  Cavity         Full at
    1  base shell    1.2870 s
    2  battery door  1.2870 s
    3  button frame  1.2901 s
    4  top shell     1.2987 s

First to last  0.0118 s, within the 0.0122 s goal
Peak pressure  98.18 MPa, limit 110 MPa
Waste          3.249 cm3, 6.3% of the shot
Tolerance      0.0032 s on each time
Melt curve     ends at 100,000 /s, but base gate runs at 200,790 /s
```

If rounding would make the spread and the goal contradict the verdict, that line gets the fewest
extra decimal places that make them agree with it.

If a mold has at most 100,000 designs, all are tried. Otherwise the search breeds new designs from
the best so far, starting from sketches that are about even. It may miss the very best, and for a
large mold a higher limit may by chance give a worse design. `--designs N` sets another number. A
design is dropped as soon as its waste shows that it can't win, or a cavity that's full too early
shows that it can neither win nor be bred from.

On four cores with AVX-512, the example takes 0.1 s, 16 cavities take 0.4 s, and 32 take 2 to 3 s,
in 5 to 7 MB. Each further million designs takes 10 MB. slow/load.sh times such molds, and checks
that their reports haven't changed. Trying most of a mold's designs takes about as long as trying
all.

The exit code is 0 with a recommendation, 1 if every design tried is over the pressure limit, 2 for
bad input, 3 if the output was lost, and 4 if the simulation failed its own check.

## Switching to a holding pressure
If the machine has a `switch`, balance is judged by a short shot. Give the example this machine:

    "machine": { "flow_cm3_per_s": 40, "max_pressure_mpa": 110,
                 "switch": { "at_percent": 98, "hold_mpa": 60 } },

```text
Tried 100,000 of the designs (--designs tries more).

Channel        Cutter
sprue            5 mm
left           3.5 mm
right          3.5 mm
top runner       3 mm
top gate       0.8 mm
door runner    2.5 mm
door gate      0.8 mm
base runner      3 mm
base gate      2.5 mm
button runner  2.5 mm
button gate    1.5 mm

Order  Cavity        Short shot   Full at
    1  battery door       99.4%  1.2805 s
    2  button frame       99.2%  1.2819 s
    3  base shell         98.0%  1.3120 s
    4  top shell          97.5%  1.3236 s

Short shot     1.9% apart at the switch, within the 2% goal
Switch         1.2709 s, to 60 MPa
Peak pressure  71.66 MPa, limit 110 MPa
Waste          3.112 cm3, 6.0% of the shot
Tolerance      0.0033 s on each time
Melt curve     ends at 100,000 /s, but top gate runs at 294,126 /s
```

The machine holds its flow until it has delivered the channels' volume plus `at_percent` of the
cavities'. Then it pushes at `hold_mpa`, but never faster than its flow, until every cavity is full.
The times include that stage, and so does the shot's time, of which the tolerance is 0.25%.

The short shot is taken at the switch, or when the first cavity is full if that's sooner. It gives
each cavity's share of its own volume, and the gap is the largest share less the smallest. The least
waste wins among those within `together_percent`, or if there are none, among those at most 0.1
points above the smallest gap. The peak is the most pressure needed if the switch came 0.25% later,
or `hold_mpa` if that's more.

Each share is good to half a point, unless the mold is **touchy: the channels from the sprue to some
cavity hold more than 20 times what that cavity does.** A tiny shift in when melt reaches such a
cavity is much of its share. Allow half a point for each 20 times, so at 4,000 times the shares and
the gap mean nothing. The times keep their tolerance even then.

A search of 1,000 designs or more takes one to three times as long as with no switch. But the winner
is then filled to the end in finer steps, which takes about 1 ms for 4 cavities, 20 ms for 32 and
3.5 s for 1,000. That can make a run of just a few designs up to seven times as long.

## Stepping down from the sprue
With `"step_down": true` beside `cutters_mm`, no channel is wider than the one that it comes from.
The same width is fine. Only such designs count: for the choice, for "Tried all", against
`--designs`, and for the lowest peak. If the channels' `min_mm` and `max_mm` leave none, that's bad
input, and the message names a channel that can't be cut.

A search takes about as long with the field as without it.

## The mold's file
Start from [examples/remote.json](examples/remote.json). Name `-` to read standard input.

| Field | What it holds |
|-|-|
| `machine` | `flow_cm3_per_s`, the injection rate, and `max_pressure_mpa`, the limit at the sprue. An optional `switch` has `at_percent`, from 50 to 99, and `hold_mpa`, from 1 to the limit |
| `cutters_mm` | The diameters that the shop can cut |
| `step_down` | Optional: `true` if no channel may be wider than the one that it comes from. `false` and `null` are the same as leaving it out |
| `melt` | Points of `shear_per_s` and `viscosity_pa_s` at the melt's temperature, slowest first |
| `channels` | Each has a `name` and a `length_mm`. The first is the sprue, and each other comes `from` one above it. `min_mm` and `max_mm` are optional, and setting both to one cutter fixes a channel |
| `cavities` | Each has a `name` and a `volume_cm3`, and comes `from` a channel that feeds nothing else. An optional `wall`, with `thickness_mm` and `flow_length_mm`, makes it resist the flow |
| `together_s` | Optional, with no switch: the time from first to last that counts as together. The default is 1% of the cavities' volume divided by the flow |
| `together_percent` | Optional, with a switch: the short shot's gap that counts as together, from 0 to 100. The default is 2 |

## The model
The mold starts empty, and the machine holds one flow until the switch, or with no switch until the
last cavity is full. Channels are round, a cavity with a wall is a flat slit, and each resists in
proportion to how full it is. The curve is read as apparent viscosity against apparent shear rate at
the wall. The melt doesn't cool, heat, compress or lose pressure at corners, so check a thin or slow
part with a trial shot.

The curve is straight between its points on log-log paper, and level below the first. Past the last
point it goes on at its last slope, which is a guess. So if a recommended channel shears the melt
faster than that point, the report ends with a line that names the one that shears it most:

    Melt curve     ends at 10,000 /s, but tray gate runs at 39,931 /s

That shear is an estimate, 32 × flow / (π × diameter³), where the flow is the machine's times the
part of the cavities' volume that the channel feeds. The real flow changes as the mold fills, and is
higher once other cavities are full. The line affects neither the choice nor the exit code. A curve
of one point means a melt that doesn't thin, and never gets it.

With no switch, the peak pressure comes at the very end, when the last cavity takes the whole flow.
If several cavities are within the tolerance of being last, the worst of them counts.

## What's proved, checked and tested
The proofs start from the file once it's parsed, and end at the numbers that the report is made
from. They cover runs that give an answer, and don't show that every run does.

They take the program's own filling times and shares as given. That those match a plain version's
is only tested. So is the work that's shared among the cores: that the right designs are handed out,
and that each gets its own times back.

**Proved:**
- Every recommended diameter is in the file's list of cutters.
- A channel may have just the cutters within its `min_mm` and `max_mm`. With `step_down`, it loses
  those that are wider than any that its feeder may have, which rules out no design that steps down.
- "Tried all" means that each design that counts was tried once. What's proved is that the counter
  starts at the first design, and that each step goes to the very next. That the search follows the
  counter to its end, and tries each design on the way, is only tested.
- The recommended design's peak is within the file's limit, and so is any holding pressure. That the
  filling never needs more pressure than this peak is only tested, and so is reading the melt's
  curve.
- With no switch, the peak is the most that a late cavity needs to take the whole flow, through its
  channels as recommended and its own wall. A cavity is late if none fills after it, or it fills in
  the last 0.25% of the shot. Working out the shot's time is only tested.
- With a switch, the peak is the holding pressure or the most that any cavity's route needs, given
  each passage's flow and how full it is. That those are right for a switch that's 0.25% late is
  only tested.
- The waste is the volume of the channels as recommended, "first to last" is the gap between the
  earliest and latest filling times, and a short shot's gap is its largest share less its smallest.
- No design that was tried, and is within the limit, is better than the one that's recommended. That
  includes a design that was dropped early, so long as its shot would have ended on time, within the
  tolerance. If any meets the goal, so does the recommended one, and none of those wastes less.
  Otherwise its spread is within the margin of the smallest, and none within that margin wastes
  less.
- If no design is recommended, each one that was tried was filled, and was over the limit. The
  "lowest peak" in that message is only tested.
- A cavity that's counted as full has no flow, and keeps its plastic and its filling time. That it's
  counted as full at the right moment is only tested.
- When the winner is filled through the switch, the flow at the sprue is never more than the
  machine's.
- Filling a design always ends, since its steps are limited. That the limit is never reached is only
  tested. If it were, the exit code would be 4.

**Checked as it runs:**
- Each recommended cutter is within its channel's `min_mm` and `max_mm`, and with `step_down` is no
  wider than that of the channel that it comes `from`. Each design is checked before it can win, and
  it's proved that this check is enough. If it fails, the program panics, with exit code 101.
- The spread and the goal, read back as they're printed, agree with the verdict. That no needless
  place is added is only tested.
- As many designs come back from the cores as were asked for. If not, the exit code is 101 too.
- The last cavity is full when the machine has delivered the mold's volume, within the tolerance.
  If the design is stopped part way, the mold holds what has been delivered so far. If not, the exit
  code is 4.
- When the winner is filled through the switch, the machine delivers the mold's volume, and the last
  step before the switch is within the limit, to 0.01%. The steps are shortened until two fillings'
  times agree within a twentieth of the tolerance. If any of that fails, the exit code is 4.

**Only tested,** on worked examples and on random molds, from realistic to the ends of the ranges:
- Each filling time is within **0.25% of the shot's time** of a plain version's (src/plain.tests),
  in molds of up to 32 cavities, and the plain version meets no more pressure than the reported
  peak. It works from the parsed file and the diameters, and calls none of the program's code.
  Molds whose melt has a sudden cliff are the hardest, and those tested must keep to a quarter of
  the tolerance.
- With a switch, in molds of up to 8 cavities, each time is within a quarter of the tolerance of the
  plain version's, and each share within **half a point**, or as said above if the mold is touchy.
- After the switch, the machine is at its holding pressure or its flow, and over neither, to 0.02%.
- The vector code fills the tree that the file describes, and at each step all of the machine's flow
  reaches the fronts.
- With no switch, the vector code's times are exactly those of the same steps taken plainly
  (src/plain_steps.tests), which share the program's tree, passages and melt curve.
- Each cavity gets its volume, and no more.
- A design's times don't depend on its neighbors, or on whether it's dropped later.
- The search recommends the same design as one that drops none (src/plain_search.tests), and the
  first of designs whose numbers are exactly equal wins.
- With `step_down`, each design that's bred steps down and is new, up to the very last one, and a
  mold is refused for it just when no design steps down.
- With a switch, two molds of 32 cavities come out at most 10 points apart at 110 to 250 MPa, and
  drawn molds of 12 to 20 are at most 5 points worse at 250 MPa than at 110 (slow/strong.sh).
- Parsing the file, refusing a bad one, the default goals, the printed report with its warning about
  the melt's curve, and how good a design the search finds.
