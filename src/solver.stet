// Finds a route from any position to the target, or finds that there's none.
//
// The search tries only folds, since the punches follow from them. A fold only ever joins stacks,
// so a stack is best punched as late as it can be: either just before a fold would join it to paper
// that has to stay whole, or after the last fold.
import ./grid { Cell, Move }
import ./round { Round }
import ./stacks { Need, Stacks, landing }

// What a route may use.
pub data Allowance {
  folds: Size,
  punches: Size,
  folds_off_center: Bool = true,
  punches_before_folding: Bool = true,
}

// Returns the moves that are still needed for a win, which are none at all if the holes are right.
pub fn find_route(round: Round, allowance: Allowance) -> List<Move>? {
  search(try stacks_of(round), allowance)
}

// Returns none if there's an extra hole, or if a missing one can't be punched without making one.
fn stacks_of(round: Round) -> Stacks? {
  (left, right) = round.paper.extent(:x)
  (top, bottom) = round.paper.extent(:y)
  var stacks = Stacks.new(Cell { x: left, y: top }, right - left, bottom - top)
  for cell in round.paper.sheet.cells() {
    need: Need = match round.mark(cell) {
      :matching => :satisfied
      :missing => :hole
      :blank => :stay_whole
      :extra => return none
    }

    if not stacks.join(round.paper.place_of(cell), need) { return none }
  }

  stacks
}

fn search(stacks: Stacks, allowance: Allowance) -> List<Move>? {
  hole_count = stacks.hole_count()
  if hole_count <= allowance.punches { return punches_at(stacks.holes()) }

  // At best, a fold halves the number of stacks that need a hole.
  if hole_count > allowance.punches * 2.pow(allowance.folds) { return none }

  holes = stacks.holes()
  for fold in stacks.folds(allowance.folds_off_center) {
    folded = stacks.after(fold)
    early = holes.filter(place => folded.need_at(landing(fold, place)) is :stay_whole)
    if early.size > if allowance.punches_before_folding { allowance.punches } else { 0 } {
      continue
    }

    rest = Allowance {
      ..allowance,
      folds: allowance.folds - 1,
      punches: allowance.punches - early.size,
    }

    if search(folded, rest) is some(route) { return punches_at(early) + [:fold(fold)] + route }
  }

  none
}

fn punches_at(places: [Cell]) -> List<Move> { places.map(place => :punch(place)) }
