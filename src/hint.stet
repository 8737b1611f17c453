// Hints come from the solver and not from the dealer's route, so they follow the player's own route
// for as long as it can still win.
import ./grid { Move }
import ./real_paper { makes_hole }
import ./round { Round, can_win_after, has_target, is_allowed, wins }
import ./solver { Allowance, find_route }

pub type Hint = make(Move) | open | undo(moves: Size)

// Whether a hint is true of the round, by any route that real paper and the limits allow.
pub spec fn is_right(advice: Hint, attempt: Round) -> Bool {
  (puzzle, moves) = (attempt.puzzle, attempt.paper.moves)
  match advice {
    :open => has_target(puzzle, moves)
    :make(move) => not has_target(puzzle, moves)
      and is_allowed(attempt, move)
      and (if move is :punch(place) { makes_hole(attempt.paper.sheet, moves, place) })
      and can_win_after(puzzle, moves + [move])
    :undo(count) => 1 <= count <= moves.size
      and can_win_after(puzzle, moves[..moves.size - count])
      and every kept in moves.size - count + 1..=moves.size {
        not can_win_after(puzzle, moves[..kept])
      }
  }
}

pub fn hint_for(attempt: Round) -> Hint {
  claim is_right(result, attempt)

  spec moves = attempt.paper.moves
  if simplest_route(attempt) is some(route) {
    proof first_move_keeps_a_win(attempt, route)
    return if route.first() is some(move) { :make(move) } else { :open }
  }

  var earlier = copy attempt
  while earlier.undo() is not none {
    invariant earlier.paper.moves == moves[..earlier.paper.moves.size]
    invariant every kept in earlier.paper.moves.size..=moves.size {
      not can_win_after(attempt.puzzle, moves[..kept])
    }

    if simplest_route(earlier) is not none {
      return :undo(attempt.paper.moves.size - earlier.paper.moves.size)
    }
  }

  // The puzzle's own solution wins from the start.
  prove wins(attempt.puzzle, moves[..0], attempt.puzzle.solution.moves)

  // So the panic is never reached.
  prove false
  panic("every puzzle has a route from its start")
}

proof fn first_move_keeps_a_win(attempt: Round, route: List<Move>) {
  require wins(attempt.puzzle, attempt.paper.moves, route)

  spec moves = attempt.paper.moves
  claim if route.first() is some(move) {
    is_allowed(attempt, move) and can_win_after(attempt.puzzle, moves + [move])
  }

  if route.first() is some(move) { prove wins(attempt.puzzle, moves + [move], route[1..]) }
}

// Prefers a route without the tricks that later levels teach.
fn simplest_route(attempt: Round) -> List<Move>? {
  spec moves = attempt.paper.moves
  claim (result is not none) == can_win_after(attempt.puzzle, moves)
  claim if result is some(route) {
    wins(attempt.puzzle, moves, route)
      and route.is_empty() == has_target(attempt.puzzle, moves)
      and if route.first() is some(:punch(place)) { makes_hole(attempt.paper.sheet, moves, place) }
  }

  full = Allowance { folds: attempt.folds_left(), punches: attempt.punches_left() }
  punching_last = Allowance { ..full, punches_before_folding: false }
  find_route(attempt, Allowance { ..punching_last, folds_off_center: false })
    else find_route(attempt, punching_last)
    else find_route(attempt, full)
}
