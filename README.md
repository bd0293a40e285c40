# balance

A family mold makes several different plastic parts in one shot. Its cavities differ in size, so
they only fill together if each channel that feeds them has the right diameter. This program helps a
mold maker choose those diameters before any steel is cut.

You describe the mold, the machine, the melt and the shop's cutters in a file. The program simulates
the filling with many choices of cutters, and recommends one that fills the cavities together, stays
within the machine's pressure limit and wastes little plastic.

## Running it
Run these in the project's folder. The example is a mold for the four parts of a remote control.

    stet build -o balance
    ./balance examples/remote.json

```text
Tried 100,000 of the designs (--designs tries more).

Channel        Cutter
sprue            5 mm
left             3 mm
right            3 mm
top runner       3 mm
top gate       1.2 mm
door runner    2.5 mm
door gate      1.8 mm
base runner    4.5 mm
base gate        1 mm
button runner    3 mm
button gate    0.8 mm

Order  Cavity         Full at
    1  base shell    1.2870 s
    2  battery door  1.2870 s
    3  button frame  1.2901 s
    4  top shell     1.2987 s

First to last  0.0118 s, within the 0.0122 s goal
Peak pressure  98.18 MPa, limit 110 MPa
Waste          3.249 cm3, 6.3% of the shot
Tolerance      0.0032 s on each time
Melt curve     ends at 100,000 /s, but base gate runs at 200,790 /s
```

The report gives the cutter for each channel, and then the order in which the cavities fill. It and
this page use a few words in their own way:

- A **design** is a choice of one cutter for each channel.
- A design's **spread** says how unevenly it fills. It's the time from the first cavity being full
  to the last, which the report calls "First to last".
- The **goal** is the widest spread that counts as filling together.
- The **peak** is the most pressure that the machine needs during the shot.
- The **waste** is the plastic that's left in the channels after each shot.
- The **tolerance** is how far a time may be from that of a slower, plainer simulation of the same
  model. It's 0.25% of the shot's time.

A design whose peak is over the machine's limit is never recommended. Of the others that meet the
goal, the one with the least waste wins. If none meets it, the report says "NOT within", and the
least waste wins among those within a **margin** of the smallest spread. The margin is 0.1% of the
cavities' volume divided by the flow. If rounding would make the spread and the goal contradict that
verdict, their line gets the fewest extra decimal places that make them agree with it.

| Exit code | What it means |
|-|-|
| 0 | A design is recommended, even if it misses the goal |
| 1 | Every design that was tried is over the pressure limit |
| 2 | The input is bad, and the message says why |
| 3 | The output was lost |
| 4 | The simulation failed its own check |

## Run a longer search before you cut steel
The program tries up to 100,000 designs, unless `--designs` gives another number. If the mold has no
more than that, the report says "Tried all", and no design was left out. Otherwise the
search starts from designs that are about even, and breeds new ones from the best so far.

**That default search can be far from the best.** On 24 molds of 8 or 12 cavities with a switch to a
holding pressure, a million designs wasted about a fifth less than the default did, and up to half
less. So a longer search is worth running before steel is cut:

    ./balance examples/remote.json --designs 1000000

Compare the two reports, since a longer search is a different one, and now and then finds a worse
design. For a large mold, a higher pressure limit may by chance give a worse design too.

On four cores with AVX-512, the default takes 0.1 s for the example, 0.4 s for 16 cavities and 2 to
3 s for 32, in 5 to 7 MB. Each further million designs takes 10 MB. Trying most of a mold's designs
takes about as long as trying all.

## The mold's file
To describe your own mold, start from a copy of [examples/remote.json](examples/remote.json). Give
`-` in place of the file's name to read standard input.

| Field | What it holds |
|-|-|
| `machine` | `flow_cm3_per_s`, the injection rate, and `max_pressure_mpa`, the limit at the sprue. An optional `switch` has `at_percent`, from 50 to 99, and `hold_mpa`, from 1 to the limit |
| `cutters_mm` | The diameters that the shop can cut |
| `step_down` | Optional: `true` if no channel may be wider than the one that it comes from. `false` and `null` are the same as leaving it out |
| `melt` | Points of `shear_per_s` and `viscosity_pa_s` at the melt's temperature, slowest first |
| `channels` | Each has a `name` and a `length_mm`. The first is the sprue, and each other comes `from` one above it. `min_mm` and `max_mm` are optional, and setting both to one cutter fixes a channel |
| `cavities` | Each has a `name` and a `volume_cm3`, and comes `from` a channel that feeds nothing else. An optional `wall`, with `thickness_mm` and `flow_length_mm`, makes it resist the flow |
| `together_s` | Optional, with no switch: the time from first to last that counts as together. The default is 1% of the cavities' volume divided by the flow |
| `together_percent` | Optional, with a switch: the short shot's gap that counts as together, from 0 to 100. The default is 2 |

## Switching to a holding pressure
Many machines hold their flow until the mold is nearly full, and then switch to a holding pressure.
Balance is then judged by a **short shot**, which is how full each cavity is if the filling stops
there. [examples/remote_switch.json](examples/remote_switch.json) is the same mold, on a machine
that switches to 60 MPa at 98%.

    ./balance examples/remote_switch.json

```text
Tried 100,000 of the designs (--designs tries more).

Channel        Cutter
sprue            5 mm
left           3.5 mm
right          3.5 mm
top runner       3 mm
top gate       0.8 mm
door runner    2.5 mm
door gate      0.8 mm
base runner      3 mm
base gate      2.5 mm
button runner  2.5 mm
button gate    1.5 mm

Order  Cavity        Short shot   Full at
    1  battery door       99.4%  1.2805 s
    2  button frame       99.2%  1.2819 s
    3  base shell         98.0%  1.3120 s
    4  top shell          97.5%  1.3236 s

Short shot     1.9% apart at the switch, within the 2% goal
Switch         1.2709 s, to 60 MPa
Peak pressure  71.66 MPa, limit 110 MPa
Waste          3.112 cm3, 6.0% of the shot
Tolerance      0.0033 s on each time
Melt curve     ends at 100,000 /s, but top gate runs at 294,126 /s
```

The machine holds its flow until it has delivered the channels' volume plus `at_percent` of the
cavities'. Then it pushes at `hold_mpa`, but never faster than its flow, until every cavity is full.
The times include that stage, and so does the shot's time, of which the tolerance is 0.25%.

The short shot is taken at the switch, or when the first cavity is full if that's sooner. It gives
each cavity's **share** of its own volume. The spread is then the short shot's **gap**, which is the
largest share less the smallest, in percentage points. The goal is `together_percent`, and the
margin is 0.1 points. The peak is the most pressure needed if the switch came 0.25% later, or
`hold_mpa` if that's more.

Each share is good to half a point, unless the mold is **touchy: the channels from the sprue to some
cavity hold more than 20 times what that cavity does.** A tiny shift in when melt reaches such a
cavity is much of its share. Allow half a point for each 20 times, so at 4,000 times the shares and
the gap mean nothing. The times keep their tolerance even then.

A search of 1,000 designs or more takes one to three times as long as with no switch. But the winner
is then filled to the end in finer steps, which takes about 1 ms for 4 cavities, 20 ms for 32 and
3.5 s for 1,000. That can make a run of just a few designs up to seven times as long.

## Stepping down from the sprue
With `"step_down": true` beside `cutters_mm`, no channel is wider than the one that it comes from.
The same width is fine. Only such designs count: for the choice, for "Tried all", against
`--designs`, and for the lowest peak. If the channels' `min_mm` and `max_mm` leave none, that's bad
input, and the message names a channel that can't be cut.

A search takes about as long with the field as without it.

## The model
The mold starts empty, and the machine holds one flow until the switch, or with no switch until the
last cavity is full. Channels are round, a cavity with a wall is a flat slit, and each resists in
proportion to how full it is. The curve is read as apparent viscosity against apparent shear rate at
the wall. The melt doesn't cool, heat, compress or lose pressure at corners, so check a thin or slow
part with a trial shot.

The melt's curve is straight between its points on log-log paper, and level below the first. Past
the last point it goes on at its last slope, which is a guess. So if a recommended channel shears
the melt faster than that point, the report ends with a "Melt curve" line, as both examples do. It
names the channel that shears the melt most.

That shear is an estimate, 32 × flow / (π × diameter³), where the flow is the machine's times the
part of the cavities' volume that the channel feeds. The real flow changes as the mold fills, and is
higher once other cavities are full. The line affects neither the choice nor the exit code. A curve
of one point means a melt that doesn't thin, and never gets it.

With no switch, the peak pressure comes at the very end, when the last cavity takes the whole flow.
If several cavities are within the tolerance of being last, the worst of them counts.

## What's proved, checked and tested
A proof covers every mold. A check is made by the program itself, on every run. What's only tested
has been tried on worked examples, and on random molds from realistic ones to the ends of the
ranges.

In short, the choice among the designs that were tried is proved, given the program's own filling
times and shares. That those are accurate, and that the search tries good designs, is only tested.

### Proved
The proofs start from the file once it's parsed, and end at the numbers that the report is made
from. They cover runs that give an answer, and don't show that every run does. They take as given
the program's filling times, shares and shot's time, its reading of the melt's curve, and the work
that comes back from the cores.

- Every recommended diameter is in the file's list of cutters.
- A channel may have just the cutters within its `min_mm` and `max_mm`. With `step_down`, it loses
  those that are wider than any that its feeder may have, which rules out no design that steps down.
- The counter that lists a mold's designs starts at the first, and each step goes to the very next.
- The peak that's worked out for the recommended design is within the file's limit, and so is any
  holding pressure.
- With no switch, the peak is the most that a late cavity needs to take the whole flow, through its
  channels as recommended and its own wall. A cavity is late if none fills after it, or it fills in
  the last 0.25% of the shot.
- With a switch, the peak is the holding pressure or the most that any cavity's route needs, given
  each passage's flow and how full it is.
- The waste is the volume of the channels as recommended, "first to last" is the time between the
  earliest and latest fillings, and a short shot's gap is its largest share less its smallest.
- No design that was tried, and is within the limit, is better than the one that's recommended. If
  any meets the goal, so does the recommended one, and none of those wastes less. Otherwise its
  spread is within the margin of the smallest, and none within that margin wastes less.
- Nor is any design better that was dropped early, and whose shot would have ended on time, within
  the tolerance.
- If no design is recommended, each one that was tried was filled, and was over the limit.
- A cavity that's counted as full has no flow, and keeps its plastic and its filling time.
- When the winner is filled through the switch, the flow at the sprue is never more than the
  machine's.
- Filling a design always ends, since its steps are limited.

### Checked on every run
If one of these fails, the program stops with no recommendation. The exit code is 101 for the first
two, and 4 for the next two.

- Each recommended cutter is within its channel's `min_mm` and `max_mm`, and with `step_down` is no
  wider than that of the channel that it comes `from`. Each design is checked before it can win, and
  it's proved that this check is enough.
- As many designs come back from the cores as were asked for.
- The last cavity is full when the machine has delivered the mold's volume, within the tolerance.
  If the design is stopped part way, the mold holds what has been delivered so far.
- When the winner is filled through the switch, the machine delivers the mold's volume, and the last
  step before the switch is within the limit, to 0.01%. The steps are shortened until two fillings'
  times agree within a twentieth of the tolerance.

The report also reads back its spread and its goal, and adds places until they agree with the
verdict.

### Only tested
The filling:
- Each filling time is within **0.25% of the shot's time** of a plain version's (src/plain.tests),
  in molds of up to 32 cavities. That version works from the parsed file and the diameters, and
  calls none of the program's code. Molds whose melt has a sudden cliff are the hardest, and those
  tested must keep to a quarter of the tolerance.
- With a switch, in molds of up to 8 cavities, each time is within a quarter of the tolerance of the
  plain version's, and each share within **half a point**, or as said above if the mold is touchy.
- The melt's curve is read correctly, and the shot's time is right.
- A cavity is counted as full at the right moment, so each gets its volume and no more.
- The simulation fills the tree that the file describes, and at each step all of the machine's flow
  reaches the fronts.
- With no switch, its times are exactly those of the same steps taken plainly
  (src/plain_steps.tests), which share the program's tree, passages and melt curve.
- A design's times don't depend on which others are filled with it, or on whether it's dropped
  later.
- No filling reaches its limit of steps. If one did, the exit code would be 4.

The pressure:
- The filling never needs more pressure than the reported peak.
- With a switch, each passage's flow and how full it is are right for a switch that's 0.25% late.
- After the switch, the machine is at its holding pressure or its flow, and over neither, to 0.02%.
- If no design is recommended, the message has the lowest peak of those that were tried.

The search:
- "Tried all" means that each design that counts was tried once. The search follows the counter to
  its end, and tries each design on the way.
- The right designs are handed out to the cores, and each gets its own times back.
- The search recommends the same design as one that drops none (src/plain_search.tests), and the
  first of designs whose numbers are exactly equal wins.
- With `step_down`, each design that's bred steps down and is new, up to the very last one, and a
  mold is refused for it just when no design steps down.
- The search finds an even design for the example and for some large molds. With a switch, two molds
  of 32 cavities come out at most 10 points apart at 110 to 250 MPa, and drawn molds of 12 to 20 are
  at most 5 points worse at 250 MPa than at 110 (slow/strong.sh).

The file and the report:
- A good file is parsed correctly and gets the default goals, and a bad one is refused.
- The report shows the numbers that were worked out, adds no needless place, and warns about the
  melt's curve just when it should.

## Working on the program
The search (src/search.stet) draws designs in order or by breeding, and src/choice.stet picks the
winner. Designs are filled on all cores, 16 at a time, with one in each SIMD lane (src/lanes.stet).
A design is dropped as soon as its waste shows that it can't win, or its filling shows that it can
neither win nor be bred from. It still counts as tried. NOTES.md has the rules that must always
hold.

These prove the claims, run the tests, and time large molds while checking that their reports
haven't changed:

    stet prove --thorough
    stet test --thorough --scripts
    PROGRAM=./balance slow/load.sh
