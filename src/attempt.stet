// One attempt at a puzzle: a sheet, and all that the player has done with it since it was fresh.
import ./grid { Move }
import ./puzzle { Puzzle }
import ./round { Round }
import ./tool { Tool }

pub type Attempt {
  pub readonly round: Round,
  pub tool: Tool,
  pub stage: Stage = :working,
  // Where the tool was for each of the round's moves.
  pub readonly past_tools: List<Tool> = [],
}
  claim @past_tools.size == @round.paper.moves.size

// Opening doesn't change the round, so the paper can be folded up again. While it's under way,
// the paper has the shape that it had after this many moves.
pub type Stage = working | opening(moves: Size) | open

pub fn Attempt.new(puzzle: Puzzle) -> Attempt {
  round = Round.new(puzzle)
  tool = Tool.centered(:crease(:x), round.paper)
  Attempt { round, tool }
}

pub fn Attempt.is_fresh(self) -> Bool { @stage is :working and @round.paper.moves.is_empty() }

// Makes the move with the tool that's in hand. Fails if the round refuses it.
pub fn Attempt.play(edit self, move: Move) {
  @round.play(move)
  @past_tools.push(@tool)
}

// Takes back the last move, if there is one, and puts the tool where it was for that move.
pub fn Attempt.undo_move(edit self) {
  if @round.undo() is none { return }
  @tool = @past_tools.pop() else panic("each move has its tool")
}

pub spec fn Attempt.with_tool(self, tool: Tool) -> Attempt { Attempt { ..self, tool } }
