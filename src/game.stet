// The state of the game, and what the player can do to it. It knows nothing of keys or the screen.
import bytes { Bytes }
import random { Rng }
import ./attempt { Attempt, Stage }
import ./grid { Cell, Direction, Fold, Move }
import ./hint { Hint, hint_for, is_right }
import ./levels { Level, deal, fits_level, last_level, puzzle_from }
import ./paper { Paper }
import ./puzzle { Puzzle, looks_like }
import ./real_paper { makes_hole }
import ./record { Credit, PuzzleId, Record, Standing, keeps_counts }
import ./round { Refusal, Round, has_target, is_allowed }
import ./swing { Swing }
import ./tool { Kind, Tool }

part game_claims, saved_game

pub type Game {
  position: Position,
  // The puzzles that were left, which undo goes back to once this one has nothing to take back.
  left_behind: List<Position> = [],
  // It isn't part of a position, since undo never takes back a count or a hint.
  pub readonly record: Record = Record(),
  pub readonly swing: Swing? = none,
  pub readonly notice: Notice? = none,
}
  // No key ever lowers a count.
  claim every method { keeps_counts(old @record, @record) }

// Where the player stands with one puzzle, which is all that undo gives back. With the same `rng`,
// the next puzzle is the one that it would have been.
type Position {
  rng: Rng,
  level: Level,
  attempt: Attempt,
  // The attempts that were started over, which undo goes back to once this one is fresh.
  scraps: List<Attempt> = [],
}
  claim are_attempts_at(@attempt.round.puzzle, @scraps)

spec fn are_attempts_at(puzzle: Puzzle, attempts: [Attempt]) -> Bool {
  every attempt in attempts { attempt.round.puzzle == puzzle }
}

pub type Action =
  | nudge(Direction)
  | swap_tool
  | fold(Direction)
  | punch
  | open
  | start_over
  | undo
  | hint
  | next_puzzle
  | change_level(Change)

pub type Change = easier | harder

// What the game has to say about the last action.
pub type Notice = refused(Refusal) | already_punched | already_fresh | nothing_to_undo | hint(Hint)

pub fn Game.new(level: Level, seed: u64) -> Game {
  Game { position: Position.dealt(level, random.new(seed)) }
}

fn Position.dealt(level: Level, take rng: Rng, previous: Puzzle? = none) -> Position {
  attempt = Attempt.new(deal(level, edit rng, previous))
  Position { rng, level, attempt }
}

pub fn Game.level(self) -> Level { @position.level }

pub fn Game.round(self) -> read Round { @position.attempt.round }

pub fn Game.tool(self) -> Tool { @position.attempt.tool }

pub fn Game.stage(self) -> Stage { @position.attempt.stage }

// Returns the paper, folded as far as it is on the screen.
pub fn Game.shape(self) -> Paper {
  match @stage() {
    :working => @round().paper
    :opening(moves) => @round().paper.rewound(moves)
    :open => @round().paper.rewound(0)
  }
}

pub fn Game.is_solved(self) -> Bool {
  claim result
    == (@stage() is :open and @swing is none and has_target(@round().puzzle, @round().paper.moves))

  @shows_marks() and @round().is_won()
}

// The marks wait for the last flap to land.
pub fn Game.shows_marks(self) -> Bool { @stage() is :open and @swing is none }

pub fn Game.puzzle_id(self) -> PuzzleId { PuzzleId(@level(), @round().puzzle) }

// Returns how this puzzle is counted in the record, if it is.
pub fn Game.credit(self) -> Credit? {
  if @record.standings.get(@puzzle_id()) is some(:solved(credit)) { credit } else { none }
}

fn Game.count_any_win(edit self) {
  if @is_solved() { @record.note_win(@puzzle_id()) }
}

pub fn Game.advance_swing(edit self) {
  claim identical(self, Game { ..old self, swing: @swing, record: @record })
  claim is_recorded(old @record, self, was_hinted: false)

  if @swing is some(flap) { @swing = flap.advanced() }
  @count_any_win()
}

// An action lands any flap that's in the air, so the player never has to wait for one.
pub fn Game.act(edit self, action: Action) {
  // These are spelled out in game_claims.stet.
  claim makes_only_the_tools_move(old self, action, self)
  claim undoes_one_move(old self, action, self)
  claim deals_another_target(old self, action, self)
  claim starts_over(old self, action, self)
  claim hints_truly(old self, action, self)
  claim is_recorded(old @record, self, was_hinted: @notice is some(:hint(_)))
  claim keeps_standings(old @record, @record)
  claim counts_only_wins(old @record, self)

  @notice = none
  @swing = none
  match action {
    :open => @open_one_fold()
    :start_over => @start_over()
    :undo => @undo()
    :hint => if not @is_solved() { @give_hint() }
    :next_puzzle => @deal_at(if @is_solved() { min(@level() + 1, last_level) } else { @level() })
    :change_level(:easier) => if @level() > 1 { @deal_at(@level() - 1) }
    :change_level(:harder) => if @level() < last_level { @deal_at(@level() + 1) }
    _ if @stage() is not :working => {}
    :nudge(toward) => @hold(@tool().nudged(toward, @round().paper))
    :swap_tool => @pick_up(if @tool().kind is :punch { :crease(:x) } else { :punch })
    :fold(toward) => @fold(toward)
    :punch => @punch()
  }

  @count_any_win()
}

fn Game.deal_at(edit self, level: Level) {
  dealt = Position.dealt(level, @position.rng, @round().puzzle)
  @left_behind.push(replace(edit @position, dealt))
}

fn Game.start_over(edit self) {
  if @position.attempt.is_fresh() {
    @notice = :already_fresh
    return
  }

  fresh = Attempt.new(@round().puzzle)
  @position.scraps.push(replace(edit @position.attempt, fresh))
}

fn Game.hold(edit self, tool: Tool) { @position.attempt.tool = tool }

fn Game.pick_up(edit self, kind: Kind) {
  if kind is :crease(_) and @round().folds_left() == 0 {
    @notice = :refused(:no_folds_left)
  } else {
    @hold(@tool().changed_to(kind, @round().paper))
  }
}

// Here and in `punch`, a key for a tool that isn't in hand only picks it up, so that no move is
// made where the player can't see it coming.
fn Game.fold(edit self, toward: Direction) {
  if @tool().kind != :crease(toward.axis) { return @pick_up(:crease(toward.axis)) }
  if not @play(:fold(Fold { toward, line: @tool().at.along(toward.axis) })) { return }
  @swing = Swing.of_last_fold(@round().paper, is_opening: false)
  kind = if @round().folds_left() == 0 { Kind.punch } else { @tool().kind }
  @hold(Tool.centered(kind, @round().paper))
}

fn Game.punch(edit self) {
  if @tool().kind is not :punch { return @pick_up(:punch) }
  if is_punched_through(@round().paper, @tool().at) {
    @notice = :already_punched
  } else {
    _ = @play(:punch(@tool().at))
  }
}

fn is_punched_through(folded: Paper, at: Cell) -> Bool {
  folded.stack_at(at).all(cell => folded.has_hole(cell))
}

// Returns false if the move was refused.
fn Game.play(edit self, move: Move) -> Bool {
  @position.attempt.play(move) catch refusal {
    @notice = :refused(refusal)
    return false
  }

  true
}

fn Game.open_one_fold(edit self) {
  @swing = Swing.of_last_fold(@shape(), is_opening: true)
  @position.attempt.stage = if @swing is some(flap) and flap.unfolded.fold_count() > 0 {
    :opening(flap.unfolded.moves.size)
  } else {
    :open
  }
}

fn Game.undo(edit self) {
  if @stage() is not :working {
    @position.attempt.stage = :working
  } else if not @position.attempt.is_fresh() {
    @undo_move()
  } else if @position.scraps.pop() is some(scrap) {
    @position.attempt = scrap
  } else if @left_behind.pop() is some(left) {
    @position = left
  } else {
    @notice = :nothing_to_undo
  }
}

fn Game.undo_move(edit self) {
  if @round().paper.moves.last() is some(:fold(_)) {
    @swing = Swing.of_last_fold(@round().paper, is_opening: true)
  }

  @position.attempt.undo_move()
}

// A hint puts the tool in place, and leaves the move to the player.
fn Game.give_hint(edit self) {
  advice = hint_for(@round())
  @position.attempt.stage = :working
  @notice = :hint(advice)
  @record.note_hint(@puzzle_id())
  if advice is :make(move) { @hold(Tool.for_move(move, @round().paper)) }
}
