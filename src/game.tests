import ./grid { Cell }
import ./helpers { fold, pattern, punch }

pub fn game_after(level: Level, actions: [Action]) -> Game {
  var game = Game.new(level, 0)
  for action in actions { game.act(action) }
  game
}

test "the crease starts in the middle, stops short of the edge, and turns" {
  expect game_after(1, []).tool() == Tool { kind: :crease(:x), at: Cell { x: 3, y: 2 } }
  expect game_after(1, [Action.nudge(:left); 9]).tool().at.x == 1
  expect game_after(1, [Action.nudge(:right); 9]).tool().at.x == 5
  expect game_after(1, [:nudge(:up), :nudge(:up), :fold(:down)]).round().paper.moves
    == [fold(:down, 1)]
}

test "a key for a tool that isn't in hand only picks it up" {
  game = game_after(1, [each(Action.punch, Action.fold(:up), Action.swap_tool)])
  expect game.round().paper.moves.is_empty() and game.tool().kind != :crease(:x)
}

test "the last fold puts the punch in hand, and it can reach an overhang" {
  left = Action.nudge(:left)
  game = game_after(1, [left, left, :fold(:left), left, left, left, :punch])
  expect game.round().paper.moves == [fold(:left, 1), punch(-4, 2)]
}

test "paper that's one cell wide is creased the other way" {
  game = game_after(10, [:fold(:up), :fold(:up), :fold(:up), :fold(:up), :nudge(:down)])
  expect game.round().folds_left() == 1 and game.tool().kind == :crease(:x)
}

test "the game says why nothing happened" {
  expect game_after(1, [:fold(:left), :fold(:left)]).notice == :refused(:no_folds_left)
  expect game_after(1, [:undo]).notice == :nothing_to_undo

  twice = game_after(1, [:swap_tool, :punch, :punch])
  expect twice.notice == :already_punched and twice.round().punches_left() == 1

  thrice = game_after(1, [:swap_tool, :punch, :nudge(:up), :punch, :nudge(:up), :punch])
  expect thrice.notice == :refused(:no_punches_left)
}

test "the tool never misses the paper, and undo takes back any move" (
  level: Level,
  actions: List<Action>,
) {
  var game = Game.new(level, 0)
  for action in actions {
    before = copy game
    game.act(action)
    expect game.notice != :refused(:misses_paper)
    expect not game.round().paper.stack_at(game.tool().at).is_empty()

    if action is :fold(_) | :punch and game.round() != before.round() {
      var undone = copy game
      undone.act(:undo)
      expect undone.round() == before.round()

      // The tool is back where the move was made.
      undone.act(action)
      expect undone.round() == game.round()
    }
  }
}

test "opening undoes one fold at a time, last first, and undo folds it all up again" {
  var game = game_after(6, [:fold(:left), :punch, :punch, :fold(:up), :fold(:up), :fold(:up)])
  before = copy game
  for folds in [2, 1, 0] {
    expect game.stage() is not :open
    game.act(:open)
    expect game.shape().fold_count() == folds
  }

  expect game.stage() is :open
  game.act(:undo)
  expect game.stage() is :working
    and game.round() == before.round()
    and game.tool() == before.tool()
}

test "opened paper can't be folded or punched" {
  game = game_after(2, [:open, each(Action.fold(:left), Action.punch), :punch])
  expect game.round().paper.moves.is_empty()
}

test "a new puzzle is at the same level unless the last was solved" {
  game = game_after(4, [:fold(:left), :open, :next_puzzle])
  expect game.level() == 4 and game.stage() is :working and game.round().paper.moves.is_empty()
  expect game.round().puzzle != game_after(4, []).round().puzzle
}

test "the level can be changed, from the first to the last" {
  expect game_after(4, [:change_level(:easier)]).level() == 3
  expect game_after(1, [:change_level(:easier)]).level() == 1
  expect game_after(1, [Action.change_level(:harder); 20]).level() == last_level
}

// The actions that stay within one puzzle.
type Fumble = nudge(Direction) | fold(Direction) | punch

test "hints lead to a win from any position" (level: Level, seed: u32, fumbles: List<Fumble>) {
  var game = Game.new(level, seed)
  for fumble in fumbles {
    game.act(match fumble {
      :nudge(toward) => :nudge(toward)
      :fold(toward) => :fold(toward)
      :punch => :punch
    })
  }

  // At most one hint says to undo, and the rest each give a move.
  dealt = copy game.round().puzzle
  for step in 0..=dealt.fold_limit() + dealt.punch_limit() {
    game.act(:hint)
    some(:hint(advice)) = copy game.notice else panic("there's no hint")
    match advice {
      :make(:fold(crease)) => game.act(:fold(crease.toward))
      :make(:punch(_)) => game.act(:punch)
      :open => break
      :undo(moves) => {
        expect step == 0
        for _ in 0..moves { game.act(:undo) }
      }
    }
  }

  expect game.round().is_won()
}

test "undo goes back to a puzzle that was left, even after moves on the new one" {
  begun = game_after(4, [:fold(:left)])
  back = game_after(4, [:fold(:left), :next_puzzle, :change_level(:harder), :undo, :undo])
  expect back.level() == 4 and back.round() == begun.round()

  moved_on = game_after(4, [:fold(:left), :change_level(:harder), :fold(:left), :undo, :undo])
  expect moved_on.level() == 4 and moved_on.round() == begun.round()
}

test "undo puts the crease back in the row that it was in" {
  raised = [Action.swap_tool, :nudge(:up), :swap_tool]
  expect game_after(1, raised + [:fold(:left), :undo]).tool() == game_after(1, raised).tool()
}

// Leaves out the flap in the air and the message.
pub fn expect_same_position(game: Game, other: Game) {
  expect game.level() == other.level() and game.round() == other.round()
  expect game.tool() == other.tool() and game.stage() == other.stage()
  expect game.position.rng.stand_in() == other.position.rng.stand_in()
}

// Keeps a copy of the whole game from before each move, opening, start over and change of puzzle.
fn expect_undo_like_copies(level: Level, actions: [Action]) {
  var game = Game.new(level, 0), copies = List<Game>()
  for action in actions {
    before = copy game
    game.act(action)
    if action is :undo {
      expect_same_position(game, copies.pop() else before)
    } else if action is :next_puzzle
        or game.level() != before.level()
        or game.round() != before.round() {
      copies.push(before)
    } else if action is :start_over and before.stage() is not :working {
      copies.push(before)
    } else if before.stage() is :working and game.stage() is not :working {
      copies.push(before)
    } else if before.stage() is not :working and game.stage() is :working {
      expect action is :hint and copies.pop() is not none
    }
  }

  while copies.pop() is some(earlier) {
    game.act(:undo)
    expect_same_position(game, earlier)
  }

  game.act(:undo)
  expect game.notice == :nothing_to_undo
}

test "undo gives back all that there was before each step, however far back it goes" (
  level: Level,
  actions: List<Action>,
) {
  expect_undo_like_copies(level, actions)
}

test "a sheet can be left and come back to while it's folded, half open or open" {
  opening = List.filled(each(0..=2), Action.open)
  leave = each(
    Action.next_puzzle,
    Action.change_level(:easier),
    Action.change_level(:harder),
    Action.start_over,
  )
  expect_undo_like_copies(2, [:fold(:left), :fold(:up), :fold(:up), :punch] + opening + [leave])
}

// With this seed, the dealer's next try has the same holes as the first puzzle.
test "n deals a target other than the one on the screen" {
  var game = Game.new(2, 23)
  before = pattern(game.round().puzzle.solution)
  game.act(:next_puzzle)
  expect pattern(game.round().puzzle.solution) != before
}

// Undoes to a flat sheet, and makes the dealer's own moves, with no hint.
fn make_holes(edit game: Game) {
  while game.stage() is not :working or not game.round().paper.moves.is_empty() { game.act(:undo) }
  for move in copy game.round().puzzle.solution.moves {
    game.hold(Tool.for_move(move, game.round().paper))
    game.act(if move is :fold(crease) { :fold(crease.toward) } else { :punch })
  }
}

pub fn solve(edit game: Game) {
  make_holes(edit game)
  while not game.shows_marks() { game.act(:open) }
}

pub fn counts(game: Game, level: Level) -> (Int, Int) {
  (game.record.count(level, :unaided), game.record.count(level, :with_hints))
}

test "a win counts when the last flap lands, by itself or at a key" {
  var game = Game.new(1, 0)
  make_holes(edit game)
  game.act(:open)
  expect counts(game, 1) == (0, 0)

  if each(true, false) {
    while game.swing is not none { game.advance_swing() }
  } else {
    game.act(each(Action.open, Action.hint, Action.nudge(:up), Action.change_level(:easier)))
  }

  expect counts(game, 1) == (1, 0) and game.credit() == :unaided
}

test "a win that's left before its marks show counts once undo shows them" {
  var game = Game.new(1, 0)
  make_holes(edit game)
  game.act(:open)
  game.act(each(Action.next_puzzle, Action.change_level(:harder), Action.start_over))
  expect counts(game, 1) == (0, 0)
  game.act(:undo)
  expect counts(game, 1) == (1, 0)
}

test "advice to move, to undo or to open is a hint, and undo doesn't take it back" {
  var game = Game.new(1, 0)
  match each(0..3) {
    0 => {}
    1 => game = game_after(1, [:fold(:up), :fold(:up), :punch])
    else => make_holes(edit game)
  }

  game.act(:hint)
  for _ in 0..3 { game.act(:undo) }
  solve(edit game)
  expect counts(game, 1) == (0, 1)
}

test "a hint stays with its puzzle when that's dealt again, and with no other" {
  var game = game_after(1, [:change_level(:harder), :hint, :undo])
  solve(edit game)
  game.act(:next_puzzle)
  solve(edit game)
  expect counts(game, 1) == (1, 0) and counts(game, 2) == (0, 1)
}

test "starting over gives the game as it was dealt, unless the sheet is fresh" (
  level: Level,
  actions: List<Action>,
) {
  var game = Game.new(level, 0), dealt = Game.new(level, 0)
  for action in actions {
    if action is :undo { continue }
    before = copy game
    game.act(action)
    if game.round().puzzle != before.round().puzzle { dealt = game }

    var again = copy game
    again.act(:start_over)
    is_untouched = game.round() == dealt.round() and game.stage() is :working
    expect_same_position(again, if is_untouched { game } else { dealt })
    expect again.notice == if is_untouched { Notice.already_fresh } else { none }
    expect again.swing is none and again.record == game.record
  }
}

test "starting over isn't a hint, and doesn't take one back" {
  was_hinted = each(true, false)
  var game = game_after(1, [if was_hinted { :hint } else { :swap_tool }, :open, :start_over])
  solve(edit game)
  expect counts(game, 1) == if was_hinted { (0, 1) } else { (1, 0) }
}

pub type Step = act(Action) | make_holes | solve | land

pub fn take_step(edit game: Game, step: Step) {
  match step {
    :act(action) => game.act(action)
    :make_holes => make_holes(edit game)
    :solve => solve(edit game)
    :land => while game.swing is not none { game.advance_swing() }
  }
}

// The model knows a puzzle by the picture of its target, and keeps a list of all that happened.
test "the record agrees with a diary of hints and wins" (seed: u8, steps: List<Step>) {
  var game = Game.new(1, seed), diary = List<(Level, Text, Bool)>()
  for step in steps.first_items(60) {
    take_step(edit game, step)
    target = pattern(game.round().puzzle.solution)
    if game.notice is some(:hint(_)) { diary.push((game.level(), target, false)) }
    if game.shows_marks() and pattern(game.round().paper) == target {
      diary.push((game.level(), target, true))
    }

    for level in 1..=last_level {
      won = Set.of(diary.filter(entry => entry.0 == level and entry.2).map(entry => copy entry.1))
      unaided = won.count(
        each => diary.first_where(entry => entry.0 == level and entry.1 == each)?.2 == true
      )
      expect counts(game, level) == (unaided, won.size - unaided)
    }
  }
}
