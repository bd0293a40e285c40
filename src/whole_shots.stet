// With no switch, a lane goes on until its last cavity is full. That's at the end of the shot,
// within the tolerance, so a lane gives up if another cavity is full too long before then.
part of lanes

type WholeWatch { too_early: Row }

fn WholeWatch.new(mold: Mold, entries: [Entry]) -> WholeWatch {
  var too_early = zeros
  for k in 0..lane_count {
    entry = entry_in(entries, k)
    end_s = earliest_end_s(mold, entry.waste_cm3)
    too_early[k] = F32(end_s - entry.max_spread).nextafter(-F32.infinity())
  }

  WholeWatch { too_early }
}

inline fn WholeWatch.has_given_up(self, batch: Batch, lane: Int) -> Bool {
  batch.first_full_at[lane] < @too_early[lane]
}

// Returns false once every lane has filled all its cavities or given up.
simd fn Batch.run_whole_round(edit self, filler: Filler, watch: WholeWatch) -> Bool {
  claim all_stay_full(old @branches, @branches)

  simd.enable_gathers()
  var pace = @advance()
  for k in 0..lane_count {
    pace[k] = if watch.has_given_up(self, k) { 0.0 } else { pace[k] }
  }

  @choose_steps(filler.pieces, pace, min_pace: zeros)
}

fn Filler.whole_ending(
  self,
  mold: Mold,
  batch: Batch,
  watch: WholeWatch,
  entry: Entry,
  lane: Int,
  held: F32,
) -> Ending {
  shot_s = passage.shot_s(mold, entry.waste_cm3)
  if watch.has_given_up(batch, lane) {
    batch.check_held(lane, held, shot_s)
    return :gave_up(:early(F64(batch.first_full_at[lane])))
  }

  var times = List.filled(mold.cavities.size, 0.0)
  for at, branch in @tree {
    if branch.cavity is some(cavity) { times[cavity] = F64(batch.branches[at].full_at[lane]) }
  }

  last_s = times.max() else panic("it has a tip")
  earliest_s = earliest_end_s(mold, entry.waste_cm3)
  if not (earliest_s <= last_s <= (1.0 + tolerance) * shot_s) { fail Unsettled {} }
  :filled(:whole(times))
}
