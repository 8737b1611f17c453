import ./game { Step, counts, expect_same_position, game_after, solve, take_step }
import ./helpers { fold, pattern, punch }

fn restarted(game: Game, new_level: Level? = none) -> Game {
  saved = bytes.try_decode<SavedGame>(bytes.encode(game.saved())) else panic("it can't be read")
  Game.resumed(saved, new_level) else panic("a fair game was refused")
}

test "restarting after every step gives the game that never stopped" (
  level: Level,
  seed: u32,
  steps: List<Step>,
) {
  var steady = Game.new(level, seed), stopped = Game.new(level, seed)
  for step in steps.first_items(40) {
    take_step(edit steady, step)
    take_step(edit steady, :land)
    take_step(edit stopped, step)
    stopped = restarted(stopped)
    expect_same_position(stopped, steady)
    expect stopped.record == steady.record and stopped.position.attempt == steady.position.attempt
    expect stopped.notice == if steady.notice is some(:hint(_)) { steady.notice } else { none }
  }

  while steady.notice != :nothing_to_undo {
    steady.act(:undo)
    stopped.act(:undo)
    expect_same_position(stopped, steady)
  }
}

test "a save keeps the last 50 puzzles that were left, and a run keeps them all" {
  var steady = Game.new(2, 0)
  for _ in 0..60 {
    steady.act(:fold(:left))
    steady.act(:next_puzzle)
  }

  var stopped = restarted(steady)
  for _ in 0..2 * 50 {
    steady.act(:undo)
    stopped.act(:undo)
    expect_same_position(stopped, steady)
  }

  steady.act(:undo)
  stopped.act(:undo)
  expect stopped.notice == :nothing_to_undo and steady.round().paper.fold_count() == 1
}

test "a save keeps every start over, and they don't count toward the 50 puzzles" {
  var steady = Game.new(2, 0)
  for deals in 0..=50 {
    if deals > 0 { steady.act(:next_puzzle) }
    for _ in 0..if deals % 25 == 0 { 60 } else { 1 } {
      steady.act(:fold(:left))
      steady.act(:start_over)
    }
  }

  var stopped = restarted(steady)
  while steady.notice != :nothing_to_undo {
    steady.act(:undo)
    stopped.act(:undo)
    expect_same_position(stopped, steady)
    expect stopped.notice == steady.notice
  }
}

test "a new level keeps the record, and undo goes back to the saved puzzle" {
  var before = Game.new(4, 0)
  solve(edit before)
  level = each(4, 9)
  var game = restarted(before, level)
  expect game.level() == level and game.round().paper.moves.is_empty() and counts(game, 4) == (1, 0)
  expect pattern(game.round().puzzle.solution) != pattern(before.round().puzzle.solution)
  game.act(:undo)
  expect_same_position(game, before)
}

test "a save that the rules wouldn't allow is refused, even if undo would reach the fault" {
  fair = game_after(2, [:fold(:left), :punch, :punch])
  expect fair.round().paper.moves == [fold(:left, 3), punch(1, 3)]
  punch_tool = copy fair.tool()
  var bad = fair.position.saved()
  match each(0..=14) {
    0 => bad.level = 3
    1 => bad.solution.push(punch(0, 0))
    2 => bad.solution[0] = fold(:left, Int.max_value())
    3 => bad.solution[3] = bad.solution[2]
    4 => bad.solution = [punch(0, 0), punch(1, 0), punch(2, 0), punch(3, 0)]
    5 => bad.tool.at.x = Int.min_value()
    6 => bad.tool = Tool { kind: :crease(:x), at: Cell { x: 0, y: 0 } }
    7 => _ = bad.past_tools.pop()
    8 => bad.past_tools[1].at.y = 0
    9 => bad.past_tools[0].at.y = 6
    10 => bad.stage = :opening(each(0..=3))
    11 => {
      bad.moves.push(punch(1, 3))
      bad.past_tools.push(punch_tool)
    }
    12 => for y in 0..2 {
      bad.moves.push(punch(0, y))
      bad.past_tools.push(Tool { kind: :punch, at: Cell { x: 0, y } })
    }
    13 => for line in [2, 1] {
      bad.moves.push(fold(:left, line))
      bad.past_tools.push(Tool { kind: :crease(:x), at: Cell { x: line, y: 0 } })
    }
    else => bad.moves[1] = punch(5, 3)
  }

  expect Game.resumed(SavedGame { ..fair.saved(), current: bad }) is none
  expect Game.resumed(SavedGame { ..fair.saved(), left_behind: [bad] }) is none
}

test "a save is refused if a sheet that was started over breaks the rules" {
  fair = game_after(1, [:fold(:left), :punch, :start_over])
  expect Game.resumed(fair.saved()) is not none
  var bad = fair.position.saved()
  edit scrap = bad.scraps[0]
  match each(0..=5) {
    0 => scrap.tool.at.x = Int.max_value()
    1 => scrap.stage = :opening(0)
    2 => _ = scrap.past_tools.pop()
    3 => for y in 0..2 {
      scrap.moves.push(punch(0, y))
      scrap.past_tools.push(Tool { kind: :punch, at: Cell { x: 0, y } })
    }
    4 => {
      scrap.moves.push(fold(:left, 1))
      scrap.past_tools.push(Tool { kind: :crease(:x), at: Cell { x: 1, y: 0 } })
    }
    else => scrap = SavedAttempt { moves: [], past_tools: [], tool: fair.tool(), stage: :working }
  }

  expect Game.resumed(SavedGame { ..fair.saved(), current: bad }) is none
  expect Game.resumed(SavedGame { ..fair.saved(), left_behind: [bad] }) is none
}

test "a record of a target that can't be is refused" {
  (first, second) = (Cell { x: 0, y: 0 }, Cell { x: 1, y: 0 })
  holes: List<Cell> = each([], [Cell { x: 6, y: 0 }], [first, first], [second, first])
  var saved = Game.new(1, 0).saved()
  saved.standings[PuzzleId { level: 1, holes }] = :solved(:unaided)
  expect Game.resumed(saved) is none
}

test "whatever a save's bytes hold, a game that starts from it can be played and won" (
  level: Level,
  steps: List<Step>,
  changes: List<(u16, u8)>,
) {
  var before = Game.new(level, 0)
  for step in steps.first_items(10) { take_step(edit before, step) }

  for (at, byte) in changes.first_items(30) {
    var changed = bytes.encode(before.saved())
    changed[at % changed.size] = byte % 12
    saved = bytes.try_decode<SavedGame>(changed) else continue
    var game = Game.resumed(saved) else continue
    while game.notice != :nothing_to_undo {
      expect game.round().puzzle.fold_limit() == levels.plan_for(game.level()).folds
      expect game.round().puzzle.punch_limit() == levels.plan_for(game.level()).punches
      expect not game.round().paper.stack_at(game.tool().at).is_empty()
      game.act(:undo)
    }

    solve(edit game)
    expect game.is_solved()
  }
}
