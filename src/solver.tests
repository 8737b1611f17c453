import random
import ./grid { Direction }
import ./helpers { fold, paper_after, punch }
import ./levels { deal, last_level }
import ./paper { Paper }
import ./puzzle { Puzzle }

fn round_for(solution: Paper) -> Round { Round.new(Puzzle { solution }) }

test "it finds a fold that's off center, unless it may not use one" {
  round = round_for(paper_after(6, 1, [fold(:left, 2), punch(0, 0)]))
  expect find_route(round, Allowance { folds: 1, punches: 1 }) == [fold(:right, 2), punch(3, 0)]
  expect find_route(round, Allowance { folds: 1, punches: 1, folds_off_center: false }) is none
}

test "it punches before a fold, unless it may not" {
  round = round_for(paper_after(4, 2, [punch(0, 0), fold(:up, 1), punch(2, 0)]))
  allowance = Allowance { folds: 1, punches: 2 }
  expect find_route(round, allowance) == [punch(0, 0), fold(:up, 1), punch(2, 0)]
  expect find_route(round, Allowance { ..allowance, punches_before_folding: false }) is none
}

// Returns every move that the paper allows, including folds that overhang.
fn possible_moves(folded: Paper) -> List<Move> {
  var moves = List<Move>()
  for toward in Direction.all {
    (low, high) = folded.extent(toward.axis)
    for line in low + 1..high { moves.push(fold(toward, line)) }
  }

  for cell in folded.sheet.cells() { moves.push_unique(:punch(folded.place_of(cell))) }
  moves
}

// Tries every sequence of moves that the game accepts, until one makes an extra hole.
fn can_win_by_trying_all(round: Round) -> Bool {
  if round.is_won() { return true }
  if round.paper.sheet.cells().any(cell => round.mark(cell) is :extra) { return false }
  for move in possible_moves(round.paper) {
    var next = copy round
    next.play(move) catch _ { continue }
    if can_win_by_trying_all(next) { return true }
  }

  false
}

test "it finds a winning route just when trying every move does" {
  var rng = random.new(1), needed_folds = 0, lost = 0
  for _ in 0..1000 {
    var solution = paper_after(rng.between(3, 5), rng.between(2, 3), [])
    for _ in 0..4 {
      solution.play(rng.choice(possible_moves(solution)) else panic("no moves"))
    }

    // Start from a random position, so that many have no route.
    var round = round_for(solution)
    for _ in 0..rng.between(1, 2) {
      round.play(rng.choice(possible_moves(round.paper)) else panic("no moves")) catch _ {}
    }

    route =
      find_route(round, Allowance { folds: round.folds_left(), punches: round.punches_left() })
    expect (route is not none) == can_win_by_trying_all(round)
    if route is some(moves) {
      for move in moves { round.play(move) }
      expect round.is_won()
      if moves.any(move => move is :fold(_)) { needed_folds += 1 }
    } else {
      lost += 1
    }
  }

  expect needed_folds >= 30 and lost >= 30
}

test "it agrees with trying every move at each level, whichever last fold is made" {
  level = each(1..=last_level)
  var rng = random.new(level), won = 0, lost = 0
  var start = Round.new(deal(level, edit rng))
  for move in copy start.puzzle.solution.moves {
    if move is :fold(_) and start.folds_left() == 1 { break }
    start.play(move)
  }

  for move in possible_moves(start.paper).filter(move => move is :fold(_)) {
    var round = copy start
    round.play(move)
    allowance = Allowance { folds: round.folds_left(), punches: round.punches_left() }
    can_win = can_win_by_trying_all(round)
    expect (find_route(round, allowance) is not none) == can_win
    if can_win { won += 1 } else { lost += 1 }
  }

  expect won >= 2 and lost >= 2
}
