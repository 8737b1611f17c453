// The game as plain data for a save, and back. Nothing in a save is trusted: its puzzles have to
// pass the dealer's checks, and its moves are played again under the rules.
part of game

// How many of the puzzles that were left a save keeps.
const puzzles_kept = 50

pub type SavedGame {
  current: SavedPosition,
  left_behind: List<SavedPosition>,
  standings: Map<PuzzleId, Standing>,
  shows_hint: Bool,
}

pub SavedGame is Bytes { is_saved = true }

data SavedPosition {
  rng: Rng,
  level: Level,
  solution: List<Move>,
  moves: List<Move>,
  past_tools: List<Tool>,
  tool: Tool,
  stage: Stage,
}

pub fn Game.saved(self) -> SavedGame {
  SavedGame {
    current: @position().saved(),
    left_behind: @left_behind.last_items(puzzles_kept).map(left => left.saved()),
    standings: @record.standings,
    shows_hint: @notice is some(:hint(_)),
  }
}

fn Position.saved(self) -> SavedPosition {
  SavedPosition {
    rng: @rng,
    level: @level,
    solution: @round.puzzle.solution.moves,
    moves: @round.paper.moves,
    past_tools: @past_tools,
    tool: @tool,
    stage: @stage,
  }
}

// Carries on with the saved game, or leaves its puzzle for a new one at `new_level`. Returns none
// if the rules wouldn't allow that game.
pub fn Game.resumed(saved: SavedGame, new_level: Level? = none) -> Game? {
  Position { rng, level, round, tool, stage, past_tools } = try saved.current.restored()
  var left_behind = List<Position>()
  for left in saved.left_behind { left_behind.push(try left.restored()) }

  record = try Record.restored(saved.standings)
  var game = Game { rng, level, round, tool, stage, past_tools, left_behind, record }
  if new_level is some(chosen) {
    game.deal_at(chosen)
  } else if saved.shows_hint {
    game.repeat_hint()
  }

  // A flap that was in the air has landed by now.
  game.count_any_win()
  game
}

// The hint is worked out afresh, so that a save can't give a false one, or one that isn't recorded.
fn Game.repeat_hint(edit self) {
  if @stage is not :working or not @record.standings.has(@puzzle_id()) { return }
  advice = hint_for(@round)
  if advice is :make(move) and not @tool.makes(move) { return }
  @notice = :hint(advice)
}

fn SavedPosition.restored(self) -> Position? {
  var round = Round.new(try puzzle_from(@level, @solution))
  if @past_tools.size != @moves.size { return none }
  for i, move in @moves {
    if not can_hold(@past_tools[i], round) or not @past_tools[i].makes(move) { return none }
    if move is :punch(at) and is_punched_through(round.paper, at) { return none }
    round.play(move) catch _ { return none }
  }

  if not can_hold(@tool, round) or not can_reach(@stage, round.paper) { return none }
  Position { rng: @rng, level: @level, round, tool: @tool, stage: @stage, past_tools: @past_tools }
}

fn can_hold(tool: Tool, attempt: Round) -> Bool {
  tool.is_on(attempt.paper) and (tool.kind is :punch or attempt.folds_left() > 0)
}

// An opening pauses only when one fold has just been opened and another is left.
fn can_reach(stage: Stage, folded: Paper) -> Bool {
  :opening(moves) = stage else return true
  folded.moves.get(moves) is some(:fold(_)) and folded.rewound(moves).fold_count() > 0
}
