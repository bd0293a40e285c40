// Makes a design from the parents. The numbers here are rules of thumb. Changing one changes which
// designs are tried, and so may change any answer, but can't make one unsafe.
import random { Rng }
import ../mold { Mold }
import ../passage { Design }
import ../steady
import ./nudges
import ./ranking { Parent, Ranking }

// Some children take one part of the tree from a second parent, to join gains that were made apart.
const graft_chance = 0.3

// The others are shaken for as long as this comes up, so once on average, to stay near the parent.
const shake_chance = 0.5

// Most of those are then evened out. The rest are left, since the steady model is only rough.
const even_out_chance = 0.8

// A cavity that was 1% ahead gets up to this many percent more resistance, so 1% on average.
const max_gain = 2.0

// Now and then every route's pressure drifts, typically by this part of their mean. That lets a
// design get leaner, or safer, without losing its balance.
const drift_chance = 0.3
const typical_drift = 0.05

pub inline fn child(
  edit rng: Rng,
  model: steady.Model,
  mold: Mold,
  free_channels: [Size],
  parents: Ranking,
) -> Design {
  mother = parents.pick(edit rng)
  var design = mother.cutters.map(cutter => Size(cutter)), is_shaken = false
  if rng.chance(graft_chance) {
    father = parents.pick(edit rng)
    graft(mold, edit design, father.cutters, rng.below(design.size))
    return design
  }

  while rng.chance(shake_chance) {
    nudges.shake(edit rng, mold, free_channels, edit design)
    is_shaken = true
  }

  if rng.chance(even_out_chance) {
    even_out(edit rng, model, mold, edit design, mother, is_shaken)
  }

  design
}

// Refits cavities so that they make up for what has changed since the parent, and so that those
// that were early get more resistance, and those that were late get less.
fn even_out(
  edit rng: Rng,
  model: steady.Model,
  mold: Mold,
  edit design: [Size],
  parent: Parent,
  is_shaken: Bool,
) {
  after_mpa = if is_shaken {
    mold.cavities.map(cavity => model.route_mpa(design, cavity))
  } else {
    parent.routes.map(route => route.mpa)
  }

  count = F64(mold.cavities.size)
  mean_mpa = parent.total_mpa / count
  gain = max_gain * rng.float()
  drift_mpa = if rng.chance(drift_chance) { typical_drift * rng.normal() * mean_mpa } else { 0.0 }

  // Every route follows a part of the mean change that the shakes made.
  shift_mpa = (after_mpa.sum() - parent.total_mpa) / count * rng.float() + drift_mpa

  // A route that nothing has disturbed is only refitted by this chance. It's squared, so that most
  // children change few routes.
  refit_chance = rng.float().powi(2)
  for at, before in parent.routes {
    is_undisturbed = drift_mpa == 0.0 and after_mpa[at] == before.mpa
    if is_undisturbed and not rng.chance(refit_chance) { continue }
    goal_mpa = before.mpa * (1.0 + gain * before.lead) + shift_mpa
    model.refit(edit design, mold.cavities[at], goal_mpa)
  }
}

// Takes the donor's cutters for a channel and all that it feeds.
fn graft(mold: Mold, edit design: [Size], donor: [u32], root: Size) {
  var pending: List<Size> = [root]
  while pending.pop() is some(at) {
    design[at] = donor[at]
    if mold.channels[at].feeds is :channels(fed) { pending.extend(fed) }
  }
}
