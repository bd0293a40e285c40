# Reviews

## 2027-01-09, after `step_down` (2485d03)
Two bugs, and two rules for the owner to look at.

### What was tried
- About 16,000 random molds against a separate filling model: realistic ones, ones at the ends of
  the ranges, near twins and touchy molds, with and without a switch and `step_down`. Every time and
  share kept to its tolerance, and no peak was too low. Of the 12,000 whose cutters were checked
  too, each had the shop's cutters, and stepped down if it had to.
- 6,000 molds with the limit at or below their own peak. None panicked or ended with exit code 4.
- About 1,000 small molds against a list of all their designs: the count, `--designs` at the count
  and one below, the winner, and the refusal when none steps down. Allowing for the tolerance, only
  three winners differed, all from the README's cautious rules for the peak (see question 1).
- Odd input: a byte order mark, other encodings, repeated fields, a file cut short or given twice,
  control characters in names, empty lists, and extreme numbers. Also 1,024 cavities, 126 cutters,
  and molds with most channels fixed.

### Bug 1: if the goal is missed, the sprue is often wider than it need be, for no gain
The input is the ticket's mold, with two more cutters and the default goal:

```json
{ "machine": { "flow_cm3_per_s": 10, "max_pressure_mpa": 100 },
  "cutters_mm": [3, 4, 5, 6, 8],
  "melt": [{ "shear_per_s": 100, "viscosity_pa_s": 100 }],
  "channels": [{ "name": "sprue", "length_mm": 20 },
               { "name": "left", "from": "sprue", "length_mm": 30 },
               { "name": "right", "from": "sprue", "length_mm": 50 }],
  "cavities": [{ "name": "lid", "from": "left", "volume_cm3": 4 },
               { "name": "tray", "from": "right", "volume_cm3": 8 }] }
```

**The right answer** is a 3 mm sprue, with 3 and 4 mm runners, which wastes 0.982 cm3 and needs
18.02 MPa. All the plastic goes through the sprue at one flow, so its width delays both cavities
equally, and can't change the balance. With each of the five sprues, first to last is 0.052791215 s.
NOTES.md says that the first of equally good designs wins, and that's the 3 mm one. It also wastes
least. With `step_down`, the right answer is 4 mm, and 1.092 cm3.

**The program** says "Tried all 125 designs", and recommends an **8 mm sprue, which wastes 1.846
cm3**, 88% more on every shot. It does the same with `step_down`. Give the sprue `"max_mm": 3`, and
it reports the same 0.0528 s. The choice jumps about: sprues 40, 50 and 60 mm long get 4, 3 and 5
mm (with a 10 mm cutter in the list too). With a switch at 98% to 60 MPa, the file above gets 4 mm.

Of 47 random molds of two or three cavities that missed their goal with all designs tried, 16 got a
wider sprue than one that the machine could run with the same runners. The worst wasted 6.7 times as
much.

### Bug 2: with most channels fixed, the default search takes far longer than trying them all
The input is a cut mold of which six gates are to be recut. Take `family_mold 64` from slow/load.sh,
with a limit of 400 MPa. Fix the sprue and every runner at 5 mm. Give the first six gates
`"max_mm": 2.5`, and fix the other gates at 1.5 mm. That leaves 117,649 designs.

**It should take** about as long as `--designs 117649`, which tries them all in 14 s, or at most as
long as the same mold with every channel free, which takes 23 s.

**The program** takes **101 s** with no `--designs`, to try fewer and give the same design. With 32
cavities, that's 27 s in place of 6 s. With `step_down`, which rules out none of these designs, the
two take 26 s and 9 s.

### For the owner to decide
1. **With no switch, should a well balanced design be charged the whole flow through one cavity?**
   README.md says that it is, if that cavity is within the tolerance of being last. It's safe, but
   it can refuse the best designs, and nothing in the report says so. In bug 1's file, make both
   runners 30 mm long, both cavities 4 cm3, the only cutter 3 mm and the limit 20 MPa. The twins
   need 17.61 MPa, but the program exits with 1 and "the lowest peak is 25.16 MPa". Eight identical
   cavities that need 50 MPa were charged 75. In one random mold, a design that fills 0.00015 s
   apart at 223 MPa was charged 363, and so lost to one that's 0.017 s apart and wastes 2.6 times as
   much. With a switch, exact twins share the flow.
2. **If no design meets the goal, should waste count among designs that are about as even?** Today
   any smaller spread wins, however much it wastes, even if the gain is far below the tolerance.
   Bug 1 is the case in which there's no gain at all.
