# Reviews
The three bugs below have since been fixed, and the owner has answered the four questions.

## 2027-01-09, after `step_down` (2485d03)
Two bugs, and two rules for the owner to look at.

### What was tried
- About 16,000 random molds against a separate filling model: realistic ones, ones at the ends of
  the ranges, near twins and touchy molds, with and without a switch and `step_down`. Every time and
  share kept to its tolerance, and no peak was too low. Of the 12,000 whose cutters were checked
  too, each had the shop's cutters, and stepped down if it had to.
- 6,000 molds with the limit at or below their own peak. None panicked or ended with exit code 4.
- About 1,000 small molds against a list of all their designs: the count, `--designs` at the count
  and one below, the winner, and the refusal when none steps down. Allowing for the tolerance, only
  three winners differed, all from the README's cautious rules for the peak (see question 1).
- Odd input: a byte order mark, other encodings, repeated fields, a file cut short or given twice,
  control characters in names, empty lists, and extreme numbers. Also 1,024 cavities, 126 cutters,
  and molds with most channels fixed.

### Bug 1: if the goal is missed, the sprue is often wider than it need be, for no gain
The input is the ticket's mold, with two more cutters and the default goal:

```json
{ "machine": { "flow_cm3_per_s": 10, "max_pressure_mpa": 100 },
  "cutters_mm": [3, 4, 5, 6, 8],
  "melt": [{ "shear_per_s": 100, "viscosity_pa_s": 100 }],
  "channels": [{ "name": "sprue", "length_mm": 20 },
               { "name": "left", "from": "sprue", "length_mm": 30 },
               { "name": "right", "from": "sprue", "length_mm": 50 }],
  "cavities": [{ "name": "lid", "from": "left", "volume_cm3": 4 },
               { "name": "tray", "from": "right", "volume_cm3": 8 }] }
```

**The right answer** is a 3 mm sprue, with 3 and 4 mm runners, which wastes 0.982 cm3 and needs
18.02 MPa. All the plastic goes through the sprue at one flow, so its width delays both cavities
equally, and can't change the balance. With each of the five sprues, first to last is 0.052791215 s.
NOTES.md says that the first of equally good designs wins, and that's the 3 mm one. It also wastes
least. With `step_down`, the right answer is 4 mm, and 1.092 cm3.

**The program** says "Tried all 125 designs", and recommends an **8 mm sprue, which wastes 1.846
cm3**, 88% more on every shot. It does the same with `step_down`. Give the sprue `"max_mm": 3`, and
it reports the same 0.0528 s. The choice jumps about: sprues 40, 50 and 60 mm long get 4, 3 and 5
mm (with a 10 mm cutter in the list too). With a switch at 98% to 60 MPa, the file above gets 4 mm.

Of 47 random molds of two or three cavities that missed their goal with all designs tried, 16 got a
wider sprue than one that the machine could run with the same runners. The worst wasted 6.7 times as
much.

### Bug 2: with most channels fixed, the default search takes far longer than trying them all
The input is a cut mold of which six gates are to be recut. Take `family_mold 64` from slow/load.sh,
with a limit of 400 MPa. Fix the sprue and every runner at 5 mm. Give the first six gates
`"max_mm": 2.5`, and fix the other gates at 1.5 mm. That leaves 117,649 designs.

**It should take** about as long as `--designs 117649`, which tries them all in 14 s, or at most as
long as the same mold with every channel free, which takes 23 s.

**The program** takes **101 s** with no `--designs`, to try fewer and give the same design. With 32
cavities, that's 27 s in place of 6 s. With `step_down`, which rules out none of these designs, the
two take 26 s and 9 s.

### For the owner to decide
1. **With no switch, should a well balanced design be charged the whole flow through one cavity?**
   README.md says that it is, if that cavity is within the tolerance of being last. It's safe, but
   it can refuse the best designs, and nothing in the report says so. In bug 1's file, make both
   runners 30 mm long, both cavities 4 cm3, the only cutter 3 mm and the limit 20 MPa. The twins
   need 17.61 MPa, but the program exits with 1 and "the lowest peak is 25.16 MPa". Eight identical
   cavities that need 50 MPa were charged 75. In one random mold, a design that fills 0.00015 s
   apart at 223 MPa was charged 363, and so lost to one that's 0.017 s apart and wastes 2.6 times as
   much. With a switch, exact twins share the flow.
2. **If no design meets the goal, should waste count among designs that are about as even?** Today
   any smaller spread wins, however much it wastes, even if the gain is far below the tolerance.
   Bug 1 is the case in which there's no gain at all.

## 2027-01-09, a second look at the same code (657b4a8)
One more bug, and two more rules for the owner to look at. The review above checked the choice where
all designs are tried. This one looked mostly at the search that breeds them, and at large molds.

### What was tried
- The default search against trying every design, on 79 molds of three or four cavities that have
  100,000 to 4,000,000 designs. At three limits each, one just over the lowest peak, it did as well
  as the full list. It also found the same lowest peak.
- The same mold at several limits, with 4 to 64 cavities, laid out as trees, stars and fishbones.
  That found bug 3.
- 7,400 fixed designs of 8 to 128 cavities, half with jagged melt curves. Reordering the file,
  cutting each channel in two, or adding a switch that never slows the flow moved no time by a tenth
  of the tolerance. The first two left the peak as it was. With holds of 1 to 60 MPa, none failed
  or took over 10 s.
- 600 molds with tiny cavities, of which 274 were touchy (up to 1,300 times), against an exact
  formula for one fork. Each share was right to the printed digit.
- Bad `--designs` values, a folder, a link, a pipe, closed input and output, a full disk, Chinese
  names, 751 cutters, a curve of 100,000 points, and one to four cores. All were handled well.

### Bug 3: with a switch, a stronger machine can get a wildly unbalanced design
The input is the project's own 32-cavity mold, with README.md's switch. Take `family_mold` from
slow/load.sh, and change only the limit, from 160 to 200 MPa:

```sh
switch='"switch":{"at_percent":98,"hold_mpa":60}'
family_mold 32 | sed "s/:160}/:200,$switch},\"step_down\":true/" | tmp/main -
```

**The right answer** has a gap of about 6 points or less. At 160 MPa, the program recommends a
design that's 5.9 apart and needs just 60 MPa. Fixing the channels at those cutters shows that it's
allowed at 200 MPa too, with the same gap. When the goal is missed, the smallest gap should win,
whatever it wastes.

**The program** recommends a design that's **63.4 points apart**. One cavity is full while another
is at 36.6%, and they fill from 0.80 to 1.99 s. It does say "NOT within", but it says that of 5.9
too, and the reader would conclude that this mold can't be balanced. README.md says only that the
search "may miss the very best". `--designs 300000` gets 5.5.

It isn't one unlucky run, and it doesn't need `step_down`. These are the gaps with that switch and
the default `--designs`:

| Mold | `step_down` | 110 MPa | 160 MPa | 200 MPa | 250 MPa |
|-|-|-|-|-|-|
| `family_mold 32` | true | 5.8 | 5.9 | **63.4** | **63.3** |
| `family_mold 32` | false | 3.3 | 5.5 | **19.6** | **36.0** |
| `family_mold 64` | true | not run | **46.5** | **71.6** | **88.2** |
| `family_mold 64` | false | not run | 8.7 | 12.2 | **23.1** |

A fishbone of 32 identical cavities is worse. Use the example's cutters and melt, 192 cm3/s, that
switch and `step_down`. A 60 mm sprue feeds two rows of eight 40 mm channels, end to end. Each of
those also feeds two 30 mm runners, each with a 1 mm long gate and a 6 cm3 cavity, whose wall is
2 mm thick and 54 mm long. At 120 MPa the gap is 6.5, and at 200 MPa it's **96.0**.

Smaller molds suffer less. A fishbone of 16 unequal cavities went from 3.1 at 120 MPa to 28.0 at
200. Of 50 random trees of 12 or 16 cavities, 11 met the goal at 100 MPa and missed it at 200. None
of 75 with 4 to 8 cavities did. With no switch the effect is milder: the worst that I saw was
0.028 s at 160 MPa against 0.101 s at 400, with 32 cavities.

### For the owner to decide
3. **Should the report warn when a design shears the melt far beyond the curve's last point?**
   NOTES.md says that the curve goes on at its last slope, but README.md and the report don't. Give
   the example only its first three points, which end at 1,000 per second. It's told "0.0063 s,
   within the 0.0122 s goal", with gates that run at over ten times that shear. With all five
   points, those same cutters fill 0.0496 s apart, four times the goal.
4. **Should a near miss get another decimal place?** `family_mold 16`, with the switch above, a
   limit of 110 MPa and no `step_down`, is told "2.0% apart at the switch, NOT within the 2% goal".
   The verdict goes by the unrounded gap, so the line seems to contradict itself.
