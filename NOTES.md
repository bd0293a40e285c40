# Notes

## Rules that must always hold
1. I own a cutter for every diameter that I'm told to cut, and it's within the channel's limits.
   With `step_down`, no channel is wider than the one that feeds it.
2. I'm never told to cut a design that needs more pressure than my machine has, before or after any
   switch. After the switch, the machine exceeds neither the holding pressure nor its flow.
3. A full cavity takes no more plastic, and no plastic goes missing.
4. Each filling time is within 0.25% of the shot's time of what a plain version works out. Each
   share of a short shot is within half a point, except in the molds that README.md calls touchy.
5. No design that was tried, and that my machine can run, is better than the one that I'm given.
   With a switch, that's judged by the short shot's gap, and without one by time alone. If the goal
   is missed, spreads within the margin of the smallest are equally even, and the least waste wins.
6. "Tried all" means that each design that counts was tried once. With `step_down`, only those that
   step down count.
7. The printed spread and goal never contradict the verdict.

## Other rules
- The same file and `--designs` always give the same answer.
- The verdict, and the figure that a near miss shows, go by the spread that the design was judged
  by, with no allowance for the tolerance. So an exact 0.052791 s may be shown as 0.05278 s.
- The switch goes by the plastic delivered, even if a starved channel isn't full by then. A cavity
  that's full just at that moment counts as "at the switch".
- For the peak, a cavity that's last or nearly last is charged the whole flow. With no switch, that
  holds even if it has an exact twin, since a runner that's cut 0.01 mm over would leave it that
  flow. With a switch, it holds only if the mold would be full before a switch that's 0.25% later,
  and then just for the very last cavity, which shares the flow with an exact twin. But if the
  switch is in the shot's last 0.025%, each cavity that's full that late is charged the whole flow,
  since rule 2 would otherwise rest on rounding.
- Waste is compared as it's added up, so rounding may decide between designs that only swap the
  cutters of equally long channels.
- The sprue and the gates are channels like any other, so they take their diameters from the
  cutters, count as waste, and step down with the rest.
- The melt's curve is refused if viscosity rises, or falls more than 7.9-fold for tenfold shear,
  since the flow then has no clear balance.
- The "Melt curve" line goes by the shear before it's rounded, so its two figures can be the same.
  Of channels whose shears agree to 12 digits, it names the file's first.
- Numbers far outside any real mold's are refused, with their range, so that the lanes' 32-bit
  floats hold them. So is an unknown field.
- Pressures are shown rounded up, but a recommended design's is never shown as over the limit.
- Times have four decimal places, or more if that's needed to show two digits of the tolerance.
