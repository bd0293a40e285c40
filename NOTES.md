# Notes

## Open questions
- **Does the machine slow down before the end of the shot?** The spec doesn't say, so it holds one
  rate until the last cavity is full. That cavity then takes the whole flow, which sets the peak
  pressure. A machine that switches to holding pressure early peaks lower, so this errs on the safe
  side, and may refuse a design that such a machine could run.
- **What is "the stated tolerance"?** The spec states none. It's 0.25% of the shot's time here.
- **How close is "together"?** The spec doesn't say. The mold's file may, and otherwise it's 1% of
  the time that the machine takes to deliver the cavities' volume.

## Rules that must always hold
1. I own a cutter for every diameter that I'm told to cut.
2. I'm never told to cut a design that needs more pressure than my machine has.
3. A full cavity takes no more plastic, and no plastic goes missing.
4. Each filling time is within 0.25% of the shot's time of what a plain version works out.
5. No design that was tried, and that my machine can run, is better than the one that I'm given.
