import ./game { Step, counts, expect_same_position, game_after, solve, take_step }
import ./helpers { fold, pattern, punch }

fn restarted(game: Game, new_level: Level? = none) -> Game {
  saved = bytes.try_decode<SavedGame>(bytes.encode(game.saved())) else panic("it can't be read")
  Game.resumed(saved, new_level) else panic("a fair game was refused")
}

test "restarting after every step gives the game that never stopped" (
  level: Level,
  seed: u32,
  steps: List<Step>,
) {
  var steady = Game.new(level, seed), stopped = Game.new(level, seed)
  for step in steps.first_items(40) {
    take_step(edit steady, step)
    take_step(edit steady, :land)
    take_step(edit stopped, step)
    stopped = restarted(stopped)
    expect_same_position(stopped, steady)
    expect stopped.record == steady.record and stopped.position.attempt == steady.position.attempt
    expect stopped.notice == if steady.notice is some(:hint(_)) { steady.notice } else { none }
  }

  while steady.notice != :nothing_to_undo {
    steady.act(:undo)
    stopped.act(:undo)
    expect_same_position(stopped, steady)
  }
}

test "a save keeps the last 50 puzzles that were left, and a run keeps them all" {
  var steady = Game.new(2, 0)
  for _ in 0..60 {
    steady.act(:fold(:left))
    steady.act(:next_puzzle)
  }

  var stopped = restarted(steady)
  for _ in 0..2 * 50 {
    steady.act(:undo)
    stopped.act(:undo)
    expect_same_position(stopped, steady)
  }

  steady.act(:undo)
  stopped.act(:undo)
  expect stopped.notice == :nothing_to_undo and steady.round().paper.fold_count() == 1
}

test "a save keeps every start over, and they don't count toward the 50 puzzles" {
  var steady = Game.new(2, 0)
  for deals in 0..=50 {
    if deals > 0 { steady.act(:next_puzzle) }
    for _ in 0..if deals % 25 == 0 { 60 } else { 1 } {
      steady.act(:fold(:left))
      steady.act(:start_over)
    }
  }

  var stopped = restarted(steady)
  while steady.notice != :nothing_to_undo {
    steady.act(:undo)
    stopped.act(:undo)
    expect_same_position(stopped, steady)
    expect stopped.notice == steady.notice
  }
}

test "a new level keeps the record, and undo goes back to the saved puzzle" {
  var before = Game.new(4, 0)
  solve(edit before)
  level = each(4, 9)
  var game = restarted(before, level)
  expect game.level() == level and game.round().paper.moves.is_empty() and counts(game, 4) == (1, 0)
  expect pattern(game.round().puzzle.solution) != pattern(before.round().puzzle.solution)
  game.act(:undo)
  expect_same_position(game, before)
}

// The fault may be in the puzzle that's shown, or in one that only undo would reach.
fn expect_refused(fair: Game, bad: SavedPosition) {
  expect Game.resumed(fair.saved()) is not none
  expect Game.resumed(SavedGame { ..fair.saved(), current: bad }) is none
  expect Game.resumed(SavedGame { ..fair.saved(), left_behind: [bad] }) is none
}

type PositionFault =
  | puzzle_of_another_level
  | solution_with_an_extra_move
  | solution_off_the_paper
  | solution_with_a_spare_punch
  | solution_with_no_folds
  | tool_off_the_paper
  | crease_on_the_edge
  | move_with_no_past_tool
  | past_tool_away_from_its_move
  | past_tool_off_the_paper
  | impossible_opening
  | same_hole_punched_twice
  | too_many_punches
  | too_many_folds
  | punch_off_the_paper

test "a save that the rules wouldn't allow is refused, even if undo would reach the fault" {
  fair = game_after(2, [:fold(:left), :punch, :punch])
  expect fair.round().paper.moves == [fold(:left, 3), punch(1, 3)]
  var bad = fair.position.saved()
  match each(PositionFault.all) {
    :puzzle_of_another_level => bad.level = 3
    :solution_with_an_extra_move => bad.solution.push(punch(0, 0))
    :solution_off_the_paper => bad.solution[0] = fold(:left, Int.max_value())
    :solution_with_a_spare_punch => bad.solution[3] = bad.solution[2]
    :solution_with_no_folds => bad.solution = [punch(0, 0), punch(1, 0), punch(2, 0), punch(3, 0)]
    :tool_off_the_paper => bad.tool.at.x = Int.min_value()
    :crease_on_the_edge => bad.tool = Tool { kind: :crease(:x), at: Cell { x: 0, y: 0 } }
    :move_with_no_past_tool => _ = bad.past_tools.pop()
    :past_tool_away_from_its_move => bad.past_tools[1].at.y = 0
    :past_tool_off_the_paper => bad.past_tools[0].at.y = 6
    :impossible_opening => bad.stage = :opening(each(0..=3))
    :same_hole_punched_twice => {
      bad.moves.push(punch(1, 3))
      bad.past_tools.push(fair.tool())
    }
    :too_many_punches => for y in 0..2 {
      bad.moves.push(punch(0, y))
      bad.past_tools.push(Tool { kind: :punch, at: Cell { x: 0, y } })
    }
    :too_many_folds => for line in [2, 1] {
      bad.moves.push(fold(:left, line))
      bad.past_tools.push(Tool { kind: :crease(:x), at: Cell { x: line, y: 0 } })
    }
    :punch_off_the_paper => bad.moves[1] = punch(5, 3)
  }

  expect_refused(fair, bad)
}

type ScrapFault =
  | tool_off_the_paper
  | impossible_opening
  | move_with_no_past_tool
  | too_many_punches
  | too_many_folds
  | fresh_sheet

test "a save is refused if a sheet that was started over breaks the rules" {
  fair = game_after(1, [:fold(:left), :punch, :start_over])
  var bad = fair.position.saved()
  edit scrap = bad.scraps[0]
  match each(ScrapFault.all) {
    :tool_off_the_paper => scrap.tool.at.x = Int.max_value()
    :impossible_opening => scrap.stage = :opening(0)
    :move_with_no_past_tool => _ = scrap.past_tools.pop()
    :too_many_punches => for y in 0..2 {
      scrap.moves.push(punch(0, y))
      scrap.past_tools.push(Tool { kind: :punch, at: Cell { x: 0, y } })
    }
    :too_many_folds => {
      scrap.moves.push(fold(:left, 1))
      scrap.past_tools.push(Tool { kind: :crease(:x), at: Cell { x: 1, y: 0 } })
    }
    :fresh_sheet => scrap = SavedAttempt {
      moves: [],
      past_tools: [],
      tool: fair.tool(),
      stage: :working,
    }
  }

  expect_refused(fair, bad)
}

test "a record of a target that can't be is refused" {
  (first, second) = (Cell { x: 0, y: 0 }, Cell { x: 1, y: 0 })
  holes: List<Cell> = each([], [Cell { x: 6, y: 0 }], [first, first], [second, first])
  var saved = Game.new(1, 0).saved()
  saved.standings[PuzzleId { level: 1, holes }] = :solved(:unaided)
  expect Game.resumed(saved) is none
}

test "whatever a save's bytes hold, a game that starts from it can be played and won" (
  level: Level,
  steps: List<Step>,
  changes: List<(u16, u8)>,
) {
  var before = Game.new(level, 0)
  for step in steps.first_items(10) { take_step(edit before, step) }

  for (at, byte) in changes.first_items(30) {
    var changed = bytes.encode(before.saved())
    changed[at % changed.size] = byte % 12
    saved = bytes.try_decode<SavedGame>(changed) else continue
    var game = Game.resumed(saved) else continue
    while game.notice != :nothing_to_undo {
      expect game.round().puzzle.fold_limit() == levels.plan_for(game.level()).folds
      expect game.round().puzzle.punch_limit() == levels.plan_for(game.level()).punches
      expect not game.round().paper.stack_at(game.tool().at).is_empty()
      game.act(:undo)
    }

    solve(edit game)
    expect game.is_solved()
  }
}
