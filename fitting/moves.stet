// Forces one knot of a chain to another place, and makes the others give way.

import ./model { Chain, Knot, Model }
import ./refine { polish }

// Whether one of `count` knots can be in a gap, with room for the others on each side of it.
spec fn has_room(model: Model, count: Int, index: Int, split: Int) -> Bool {
  0 <= index < count
    and 1 <= split < model.inputs.xs.size
    and (index + 1) * model.min_inputs <= split
    and (count - index) * model.min_inputs <= model.inputs.xs.size - split
}

// Refits a chain with a knot anywhere in one gap. The others settle first, or the knot would go to
// the side of the gap that suits where they were.
pub fn with_knot_in_gap(model: Model, chain: Chain, index: Int, split: Int) -> Chain {
  proved require model.allows(chain.knots) and has_room(model, chain.knots.size, index, split)
  claim result.knots.size == chain.knots.size and model.allows(result.knots)

  moved = model.chain(with_knot_at(model, chain.knots, index, model.middle_of_gap(split)))
  settled = polish(Model { ..model, hold: :knot(index) }, moved)
  polish(Model { ..model, hold: :gap(index) }, settled)
}

// Puts a knot in a place, and pushes aside any that are in its way. They go to the far side of
// their gaps, which keeps them in order if they share one with it.
pub fn with_knot_at(model: Model, take knots: List<Knot>, index: Int, place: Knot) -> List<Knot> {
  proved require model.allows(knots) and has_room(model, knots.size, index, place.split)
  proved require place.is_in_gap(model.inputs.xs)
  claim model.allows(result) and result.size == (old knots).size

  xs = model.inputs.xs
  spec before = knots
  knots[index] = place
  for i in reverse 0..index {
    invariant knots.size == before.size and knots[index].split == place.split
    invariant every k in 0..knots.size {
      if k < i or k > index { identical(knots[k], before[k]) }
    }

    invariant knots[i].split >= (i + 1) * model.min_inputs or knots[i].split == before[i].split
    invariant every k in i..=index { model.allows_place(knots[k]) }
    invariant every k in i + 1..=index { knots[k].split - knots[k - 1].split >= model.min_inputs }

    split = knots[i + 1].split - model.min_inputs
    if knots[i].split >= split { knots[i] = Knot { split, x: xs[split - 1] } }
  }

  for i in index + 1..knots.size {
    invariant knots.size == before.size
    invariant every k in i..knots.size { identical(knots[k], before[k]) }
    invariant xs.size - knots[i - 1].split >= (knots.size - i + 1) * model.min_inputs
      or knots[i - 1].split == before[i - 1].split
    invariant every k in 0..i { model.allows_place(knots[k]) }
    invariant every k in 1..i { knots[k].split - knots[k - 1].split >= model.min_inputs }

    split = knots[i - 1].split + model.min_inputs
    if knots[i].split <= split { knots[i] = Knot { split, x: xs[split] } }
  }

  knots
}
