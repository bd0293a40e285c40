# Notes

## Open questions
- **Should the places that a near miss adds be exact?** Here they're those of the spread that the
  design was judged by, which is only good to the tolerance. So a mold whose exact spread is
  0.052791 s is shown as 0.05278 s, and not 0.05279 s. A finer figure could fall on the other side
  of the goal from the one that the choice went by.

## Rules that must always hold
1. I own a cutter for every diameter that I'm told to cut, and it's within the channel's limits.
2. I'm never told to cut a design that needs more pressure than my machine has, before or after any
   switch.
3. A full cavity takes no more plastic, and no plastic goes missing.
4. Each filling time is within 0.25% of the shot's time of what a plain version works out. Each
   share of a short shot is within half a point, except in the molds that README.md calls touchy.
5. No design that was tried, and that my machine can run, is better than the one that I'm given.
   With a switch, that's judged by the short shot's gap, and without one by time alone. If the goal
   is missed, spreads within the margin of the smallest are equally even, and the least waste wins.
6. After the switch, the machine exceeds neither the holding pressure nor its flow.
7. With `step_down`, I'm never told to cut a channel wider than the one that feeds it.
8. "Tried all" means that each design that counts was tried once. With `step_down`, only those that
   step down count.
9. The printed spread and goal never contradict the verdict.

## Other rules
- The same file and `--designs` always give the same answer. A larger `--designs` is a different
  search, and now and then finds a worse design.
- A design counts as tried even if it's dropped early because it can't win.
- If no design fills together, one is still recommended, and the report says "NOT within".
- A verdict makes no allowance for the tolerance.
- A cavity that's full just as the machine switches counts as "at the switch".
- With no switch, a cavity that's nearly last is charged the whole flow even if it has an exact
  twin, since a runner that's cut 0.01 mm over would leave it that flow.
- The switch goes by the plastic delivered, even if a starved channel isn't full by then.
- If the mold would be full before a switch that's 0.25% later, the peak is the pressure at the end
  of such a shot, when the last cavity takes the whole flow, or shares it with an exact twin. If the
  switch is in the shot's last 0.025%, each cavity that's full that late is charged the whole flow,
  since rule 2 would otherwise rest on rounding.
- Of equally good designs, the first that was tried wins. When all are tried, those that step down
  come in the same order as they do without `step_down`. Waste is compared as it's added up, so
  rounding may decide between designs that only swap the cutters of equally long channels.
- The sprue and the gates are channels like any other, so they take their diameters from the
  cutters, count as waste, and step down with the rest.
- The melt's curve is refused if viscosity rises, or falls more than 7.9-fold for tenfold shear,
  since the flow then has no clear balance.
- The "Melt curve" line goes by the shear before it's rounded, so its two figures can be the same.
  Of channels whose shears agree to 12 digits, it names the file's first.
- Numbers far outside any real mold's are refused, with their range, so that the lanes' 32-bit
  floats hold them. So is an unknown field.
- Pressures are shown rounded up, but a recommended design's is never shown as over the limit.
- Times have four decimal places, or more if that's needed to show two digits of the tolerance.
