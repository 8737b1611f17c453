// Why the search misses no win, though it never lets a flap overhang, punches as late as it can,
// and gives up when there are too many holes.
//
// The proof takes any winning route, and turns it a fold at a time into one that the search tries.
part of solver

// A way to finish, with any folds at all. The places in `owed` are punched before the steps.
spec data Way { owed: List<Place>, steps: List<Step> }

spec fn serves(way: Way, need: Need, place: Place) -> Bool {
  match need {
    :satisfied => true
    :hole => way.owed.has(place) or pierces(way.steps, place)
    :stay_whole => not pierces(way.steps, place)
  }
}

spec fn finishes(way: Way, stacks: Stacks, folds: Int, punches: Int) -> Bool {
  fold_steps(way.steps) <= folds
    and way.owed.size + punch_steps(way.steps) <= punches
    and every place: Place { serves(way, stacks.need(place), place) }
}

spec fn can_finish(stacks: Stacks, folds: Int, punches: Int) -> Bool {
  opaque

  any way: Way { finishes(way, stacks, folds, punches) }
}

spec fn folding_first(crease: Crease, way: Way) -> Way {
  Way { owed: way.owed, steps: [Step.fold(crease)] + way.steps }
}

spec fn can_finish_by(crease: Crease, stacks: Stacks, folds: Int, punches: Int) -> Bool {
  opaque

  any way: Way { finishes(folding_first(crease, way), stacks, folds, punches) }
}

// An extra hole stays, and cells that lie together are punched together from then on.
spec fn is_spoiled(round: Round) -> Bool {
  any whole: Cell {
    round.paper.sheet.has(whole)
      and cell_need(round, whole) is :stay_whole
      and (is_pierced(round.paper.moves, whole) or any hole: Cell {
        round.paper.sheet.has(hole)
          and cell_need(round, hole) is :hole
          and place_after(round.paper.moves, hole) == place_after(round.paper.moves, whole)
      })
  }
}

// A route meets each cell's need, if it wins on real paper.
proof fn winning_meets_needs(round: Round, route: [Move]) {
  require reaches_target(round.puzzle, round.paper.moves, route)

  spec moves = round.paper.moves
  claim every cell: Cell {
    if round.paper.sheet.has(cell) {
      meets(cell_need(round, cell), pierces(steps_of(route), place_after(moves, cell)))
        and not (cell_need(round, cell) is :stay_whole and is_pierced(moves, cell))
    }
  } by {
    steps.pierces_real_paper(moves, route, cell)
  }
}

proof fn spoiled_is_lost(round: Round) {
  require is_spoiled(round)

  claim every route: List<Move> { not reaches_target(round.puzzle, round.paper.moves, route) } by {
    if reaches_target(round.puzzle, round.paper.moves, route) { winning_meets_needs(round, route) }
  }
}

proof fn winning_finishes(round: Round, stacks: Stacks, allowance: Allowance) {
  require stands_for(stacks, round)

  claim every route: List<Move> {
    if reaches_target(round.puzzle, round.paper.moves, route) and allowance.covers(route) {
      can_finish(stacks, allowance.folds, allowance.punches)
    }
  } by {
    winning_meets_needs(round, route)
    way = Way { owed: [], steps: steps_of(route) }
    prove fold_steps(way.steps) == folds_in(route) and punch_steps(way.steps) == punches_in(route)
    prove every place: Place { serves(way, stacks.need(place), place) } by {
      prove has_cause(stacks, round, place)
    }

    prove finishes(way, stacks, allowance.folds, allowance.punches)
  }
}

// Unless punches alone will do, some way begins with a fold that the search tries.
proof fn some_fold_comes_first(stacks: Stacks, folds: Int, punches: Int) {
  require stacks.hole_places().size > punches

  claim if can_finish(stacks, folds, punches) { has_first_fold(stacks, folds, punches) }

  prove every way: Way {
    if finishes(way, stacks, folds, punches) { has_first_fold(stacks, folds, punches) }
  } by {
    find_first_fold(way, stacks, folds, punches)
  }
}

spec fn has_first_fold(stacks: Stacks, folds: Int, punches: Int) -> Bool {
  any crease: Crease {
    stacks.area().folds_inward(crease) and can_finish_by(crease, stacks, folds, punches)
  }
}

proof fn find_first_fold(way: Way, stacks: Stacks, folds: Int, punches: Int) {
  require finishes(way, stacks, folds, punches), stacks.hole_places().size > punches
  decreases way.steps.size

  claim has_first_fold(stacks, folds, punches)

  match way.steps.first() {
    none => pigeonhole(stacks.hole_places(), place => place, way.owed)
    some(:punch(at)) => {
      prove way.steps == [Step.punch(at)] + way.steps[1..]
      find_first_fold(Way { owed: way.owed + [at], steps: way.steps[1..] }, stacks, folds, punches)
    }
    some(:fold(theirs)) => {
      // To lift the other side, mirror all that follows. A crease that misses the paper is dropped.
      ours = stacks.area().crease_at(theirs.axis, theirs.line)
      after = way.steps[1..]
      prove way.steps == [Step.fold(theirs)] + after
      rest = Way {
        owed: way.owed,
        steps: if ours == theirs { after } else { mirrored(after, ours) },
      }

      steps.mirroring_keeps_counts(after, ours)
      prove every place: Place {
        pierces(rest.steps, ours.landing(place)) == pierces(way.steps, place)
      } by {
        steps.mirroring_mirrors_holes(after, ours, ours.landing(place))
      }

      if stacks.area().folds_inward(ours) {
        prove folding_first(ours, rest).steps[1..] == rest.steps
        prove every place: Place {
          pierces(folding_first(ours, rest).steps, place) == pierces(way.steps, place)
        }

        prove finishes(folding_first(ours, rest), stacks, folds, punches)
        prove can_finish_by(ours, stacks, folds, punches)
      } else {
        prove every place: Place { serves(rest, stacks.need(place), place) } by {
          prove if stacks.area().has(place) { ours.landing(place) == place }
          prove serves(way, stacks.need(place), place)
        }

        find_first_fold(rest, stacks, folds, punches)
      }
    }
  }
}

// Any way that begins with this fold has to punch the trapped holes first. Its other early punches
// can wait until after the fold.
proof fn late_punches_suffice(
  stacks: Stacks,
  crease: Crease,
  folded: Stacks,
  folds: Int,
  punches: Int,
) {
  require stacks.area().folds_inward(crease), stacks.folds_into(crease, folded)

  spec left = punches - trapped(stacks.hole_places(), crease, folded).size
  claim if can_finish_by(crease, stacks, folds, punches) {
    left >= 0 and can_finish(folded, folds - 1, left)
  }

  prove every way: Way {
    if finishes(folding_first(crease, way), stacks, folds, punches) {
      left >= 0 and can_finish(folded, folds - 1, left)
    }
  } by {
    postpone_punches(way, stacks, crease, folded, folds, punches)
  }
}

proof fn postpone_punches(
  way: Way,
  stacks: Stacks,
  crease: Crease,
  folded: Stacks,
  folds: Int,
  punches: Int,
) {
  require stacks.area().folds_inward(crease), stacks.folds_into(crease, folded)
  require finishes(folding_first(crease, way), stacks, folds, punches)

  spec early = trapped(stacks.hole_places(), crease, folded)
  claim early.size <= punches and can_finish(folded, folds - 1, punches - early.size)

  whole = folding_first(crease, way)
  prove whole.steps[1..] == way.steps
  prove every place: Place {
    pierces(whole.steps, place) == pierces(way.steps, crease.landing(place))
  }

  free = way.owed.filter(place => folded.need(crease.landing(place)) is not :stay_whole)
  later = Way { owed: free.map(place => crease.landing(place)), steps: way.steps }
  prove every place: Place { serves(later, folded.need(place), place) } by {
    prove serves(whole, stacks.need(place), place)
    prove serves(whole, stacks.need(crease.mirror(place)), crease.mirror(place))
    if folded.need(place) is not :satisfied {
      prove crease.landing(place) == place and crease.landing(crease.mirror(place)) == place
    }
  }

  paid = trapped(way.owed, crease, folded)
  prove every place in early { paid.has(place) } by {
    prove serves(whole, stacks.need(place), place)
    prove serves(later, folded.need(crease.landing(place)), crease.landing(place))
  }

  pigeonhole(early, place => place, paid)
  prove paid.size + free.size == way.owed.size
  prove finishes(later, folded, folds - 1, punches - early.size)
}

proof fn too_many_holes_are_lost(stacks: Stacks, folds: Size, punches: Int) {
  require stacks.hole_places().size > punches * 2.power(folds)

  claim not can_finish(stacks, folds, punches)

  holes = stacks.hole_places()
  prove every way: Way { not finishes(way, stacks, folds, punches) } by {
    if finishes(way, stacks, folds, punches) {
      steps.folds_at_most_double(holes, way.steps, folds)
      owed = holes.filter(place => not pierces(way.steps, place))

      pigeonhole(owed, place => place, way.owed)
    }
  }
}
