// Finds a route from any position to the target, or finds that there's none.
//
// The search tries only folds, since the punches follow from them. A fold only ever joins stacks,
// so a stack is best punched as late as it can be: either just before a fold would join it to paper
// that has to stay whole, or after the last fold.
import ./grid { Cell, Fold, Move }
import ./places { Area, Crease, Place, crease_of, place_of }
import ./real_paper { is_pierced, makes_hole }
import ./round { Round, folds_in, has_target, punches_in, reaches_target }
import ./stacks { Need, Stacks, landing }
import ./steps {
  Step, covers, fold_steps, mirrored, pierces, place_after, punch_steps, stay_on, steps_of,
}

part proofs/no_route_missed, proofs/routes_win

// What a route may use.
pub data Allowance {
  folds: Size,
  punches: Size,
  folds_off_center: Bool = true,
  punches_before_folding: Bool = true,
}

pub spec fn Allowance.has_every_trick(self) -> Bool {
  @folds_off_center and @punches_before_folding
}

pub spec fn Allowance.covers(self, route: [Move]) -> Bool {
  folds_in(route) <= @folds and punches_in(route) <= @punches
}

// Returns the moves that are still needed for a win, which are none at all if the holes are right.
pub fn find_route(round: Round, allowance: Allowance) -> List<Move>? {
  claim if result is some(route) {
    reaches_target(round.puzzle, round.paper.moves, route) and allowance.covers(route)
  }

  claim if result is some(route) and route.first() is some(:punch(place)) {
    makes_hole(round.paper.sheet, round.paper.moves, place)
  }

  claim if has_target(round.puzzle, round.paper.moves) {
    result is some(route) and route.is_empty()
  }

  // It finds a route whenever there is one, even if that one overhangs or punches early.
  claim if result is none and allowance.has_every_trick() {
    every route: List<Move> {
      not (reaches_target(round.puzzle, round.paper.moves, route) and allowance.covers(route))
    }
  }

  start = stacks_of(round) else {
    proof spoiled_is_lost(round)
    return none
  }

  proof winning_finishes(round, start, allowance)
  prove if has_target(round.puzzle, round.paper.moves) {
    every place in start.hole_places() { not has_cause(start, round, place) }
  }

  route = try search(start, allowance)
  proof solving_reaches_target(round, start, route)
  route
}

// Returns none if there's an extra hole, or if a missing one can't be punched without making one.
fn stacks_of(round: Round) -> Stacks? {
  claim if result is some(stacks) { stands_for(stacks, round) } else { is_spoiled(round) }

  (left, right) = round.paper.extent(:x)
  (top, bottom) = round.paper.extent(:y)
  var stacks = Stacks.new(Cell { x: left, y: top }, right - left, bottom - top)
  spec area = stacks.area()
  proof steps.covers_between_edges(round.paper.sheet, round.paper.moves, area)

  cells = round.paper.sheet.cells()
  for done, cell in cells {
    invariant every each in cells[..done] { allows_for(stacks, round, each) }
    invariant every place: Place { has_cause(stacks, round, place) }

    need: Need = match round.mark(cell) {
      :matching => :satisfied
      :missing => :hole
      :blank => :stay_whole
      :extra => return none
    }

    if not stacks.join(round.paper.place_of(cell), need) { return none }
  }

  stacks
}

fn search(stacks: Stacks, allowance: Allowance) -> List<Move>? {
  claim if result is some(route) { solves(stacks, route) and allowance.covers(route) }
  claim if result is some(route) and route.first() is some(:punch(place)) {
    stacks.need(place_of(place)) is :hole
  }

  claim if stacks.hole_places().is_empty() { result is some(route) and route.is_empty() }

  spec is_complete = allowance.has_every_trick()
  claim if result is none and is_complete {
    not can_finish(stacks, allowance.folds, allowance.punches)
  }

  hole_count = stacks.hole_count()
  if hole_count <= allowance.punches {
    last = stacks.holes()
    proof punching_solves(stacks, last)
    return punches_at(last)
  }

  // At best, a fold halves the number of stacks that need a hole.
  if hole_count > allowance.punches * 2.pow(allowance.folds) {
    proof too_many_holes_are_lost(stacks, allowance.folds, allowance.punches)
    return none
  }

  holes = stacks.holes()
  folds = stacks.folds(allowance.folds_off_center)
  for tried, fold in folds {
    invariant if is_complete {
      every each in folds[..tried] {
        not can_finish_by(crease_of(each), stacks, allowance.folds, allowance.punches)
      }
    }

    folded = stacks.after(fold)
    early = trapped_holes(holes, fold, folded)
    proof late_punches_suffice(stacks, crease_of(fold), folded, allowance.folds, allowance.punches)
    if early.size > if allowance.punches_before_folding { allowance.punches } else { 0 } {
      continue
    }

    rest = Allowance {
      ..allowance,
      folds: allowance.folds - 1,
      punches: allowance.punches - early.size,
    }

    if search(folded, rest) is some(route) {
      proof folding_solves(stacks, early, fold, folded, route)
      return punches_at(early) + [:fold(fold)] + route
    }
  }

  proof some_fold_comes_first(stacks, allowance.folds, allowance.punches)
  none
}

// Returns the holes that the fold joins to paper that has to stay whole.
fn trapped_holes(holes: [Cell], fold: Fold, folded: Stacks) -> List<Cell> {
  spec crease = crease_of(fold)
  proved require every place in places_of(holes) { folded.area().has(crease.landing(place)) }

  claim places_of(result) == trapped(places_of(holes), crease, folded)

  var early = List<Cell>()
  for hole in holes {
    if folded.need_at(landing(fold, hole)) is :stay_whole { early.push(hole) }
  }

  early
}

fn punches_at(places: [Cell]) -> List<Move> {
  claim result == punches(places)

  places.map(place => :punch(place))
}
