// Hints come from the solver and not from the dealer's route, so they follow the player's own route
// for as long as it can still win.
import ./grid { Move }
import ./round { Round }
import ./solver { Allowance, find_route }

pub type Hint = make(Move) | open | undo(moves: Size)

pub fn hint_for(attempt: Round) -> Hint {
  if simplest_route(attempt) is some(route) {
    return if route.first() is some(move) { :make(move) } else { :open }
  }

  var earlier = copy attempt
  while earlier.undo() is not none {
    if simplest_route(earlier) is not none {
      return :undo(attempt.paper.moves.size - earlier.paper.moves.size)
    }
  }

  panic("every puzzle has a route from its start")
}

// Prefers a route without the tricks that later levels teach.
fn simplest_route(attempt: Round) -> List<Move>? {
  full = Allowance { folds: attempt.folds_left(), punches: attempt.punches_left() }
  punching_last = Allowance { ..full, punches_before_folding: false }
  find_route(attempt, Allowance { ..punching_last, folds_off_center: false })
    else find_route(attempt, punching_last)
    else find_route(attempt, full)
}
