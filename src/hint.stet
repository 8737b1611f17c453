// Hints come from the solver and not from the dealer's route, so they follow the player's own route
// for as long as it can still win.
import ./grid { Move }
import ./real_paper { makes_hole }
import ./round { Round, can_win_after, has_target, is_allowed, wins }
import ./solver { Allowance, find_route }

pub type Hint = make(Move) | open | undo(moves: Size)

// Whether a hint is true of the round, by any route that real paper and the limits allow.
pub spec fn is_right(advice: Hint, round: Round) -> Bool {
  (puzzle, moves) = (round.puzzle, round.paper.moves)
  match advice {
    :open => has_target(puzzle, moves)
    :make(move) => not has_target(puzzle, moves)
      and is_allowed(round, move)
      and (if move is :punch(place) { makes_hole(round.paper.sheet, moves, place) })
      and can_win_after(puzzle, moves + [move])
    :undo(count) => 1 <= count <= moves.size
      and can_win_after(puzzle, moves[..moves.size - count])
      and every kept in moves.size - count + 1..=moves.size {
        not can_win_after(puzzle, moves[..kept])
      }
  }
}

pub fn hint_for(round: Round) -> Hint {
  claim is_right(result, round)

  spec moves = round.paper.moves
  if simplest_route(round) is some(route) {
    proof first_move_keeps_a_win(round, route)
    return if route.first() is some(move) { :make(move) } else { :open }
  }

  var earlier = copy round
  while earlier.undo() is not none {
    invariant earlier.paper.moves == moves[..earlier.paper.moves.size]
    invariant every kept in earlier.paper.moves.size..=moves.size {
      not can_win_after(round.puzzle, moves[..kept])
    }

    if simplest_route(earlier) is not none {
      return :undo(round.paper.moves.size - earlier.paper.moves.size)
    }
  }

  // The puzzle's own solution wins from the start.
  prove wins(round.puzzle, moves[..0], round.puzzle.solution.moves)

  // So the panic is never reached.
  prove false
  panic("every puzzle has a route from its start")
}

proof fn first_move_keeps_a_win(round: Round, route: List<Move>) {
  require wins(round.puzzle, round.paper.moves, route)

  spec moves = round.paper.moves
  claim if route.first() is some(move) {
    is_allowed(round, move) and can_win_after(round.puzzle, moves + [move])
  }

  if route.first() is some(move) { prove wins(round.puzzle, moves + [move], route[1..]) }
}

// Prefers a route without the tricks that later levels teach.
fn simplest_route(round: Round) -> List<Move>? {
  spec moves = round.paper.moves
  claim (result is not none) == can_win_after(round.puzzle, moves)
  claim if result is some(route) {
    wins(round.puzzle, moves, route)
      and route.is_empty() == has_target(round.puzzle, moves)
      and if route.first() is some(:punch(place)) { makes_hole(round.paper.sheet, moves, place) }
  }

  full = Allowance { folds: round.folds_left(), punches: round.punches_left() }
  punching_last = Allowance { ..full, punches_before_folding: false }
  find_route(round, Allowance { ..punching_last, folds_off_center: false })
    else find_route(round, punching_last)
    else find_route(round, full)
}
