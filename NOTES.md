# Notes

## Open questions
- **Does the machine slow down before the end of the shot?** The spec doesn't say, so it holds one
  rate until the last cavity is full. That cavity then takes the whole flow, which sets the peak
  pressure. A machine that switches to holding pressure early peaks lower, so this errs on the safe
  side, and may refuse a design that such a machine could run.
- **What is "the stated tolerance"?** The spec states none. It's 0.25% of the shot's time here.
- **How close is "together"?** The spec doesn't say. The mold's file may, and otherwise it's 1% of
  the time that the machine takes to deliver the cavities' volume. The verdict makes no allowance
  for the tolerance, so a goal that's finer than the tolerance can be met on paper alone.
- **Is "together" a matter of time alone?** It is here. The last cavity gets the whole flow, so one
  of 0.15 cm3 beside one of 16 can be half empty when that's full, and still count as together. The
  alternative is to ask too that each is nearly full when the first one is.
- **Should a near tie for last be charged the worse peak?** It is here, to be safe, since the times
  can't tell which cavity is last. A well-balanced design can then show 182 MPa where the plain
  version meets 115, and be refused. The alternative is to fill near ties again with finer steps.

## Rules that must always hold
1. I own a cutter for every diameter that I'm told to cut, and it's within the channel's limits.
2. I'm never told to cut a design that needs more pressure than my machine has.
3. A full cavity takes no more plastic, and no plastic goes missing.
4. Each filling time is within 0.25% of the shot's time of what a plain version works out.
5. No design that was tried, and that my machine can run, is better than the one that I'm given.

## Other rules
- The same file and `--designs` always give the same answer. A larger `--designs` is a different
  search, and now and then finds a worse design.
- A design counts as tried even if it's dropped early because it can't win.
- If no design fills together, the closest is still recommended, and the report says "NOT within".
- Of equally good designs, the first that was tried wins.
- The sprue and the gates are channels like any other, so they take their diameters from the
  cutters, and count as waste.
- The melt's curve is straight between its points on log-log paper, level below the first, and goes
  on at its last slope. It's refused if viscosity rises, or falls more than 7.9-fold for tenfold
  shear, since the flow then has no clear balance.
- Numbers far outside any real mold's are refused, with their range, so that the lanes' 32-bit
  floats hold them. So is an unknown field.
- Pressures are shown rounded up, but a recommended design's is never shown as over the limit.
- Times have four decimal places, or more if that's needed to show two digits of the tolerance.
