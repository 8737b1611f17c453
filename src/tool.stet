// The player's tool, which is either a crease line or the punch. It's always on the paper.
import ./grid { Axis, Cell, Direction, Move }
import ./paper { Paper }

// A crease on the x axis is an upright line, which the player moves left and right.
pub type Kind = crease(Axis) | punch

// The punch is over the cell `at`, and a crease runs along that cell's left or top edge.
pub data Tool { kind: Kind, at: Cell }

// Returns the tool that makes this move.
pub fn Tool.for_move(move: Move, folded: Paper) -> Tool {
  match move {
    :fold(fold) => {
      axis = fold.toward.axis
      Tool { kind: :crease(axis), at: middle(folded).moved_to(axis, fold.line) }
    }
    :punch(at) => Tool { kind: :punch, at }
  }
}

pub fn Tool.centered(kind: Kind, folded: Paper) -> Tool {
  Tool { kind, at: middle(folded) }.kept_on(folded)
}

pub fn Tool.changed_to(self, kind: Kind, folded: Paper) -> Tool {
  Tool { kind, at: @at }.kept_on(folded)
}

pub fn Tool.makes(self, move: Move) -> Bool {
  match move {
    :fold(fold) => @kind == :crease(fold.toward.axis) and @at.along(fold.toward.axis) == fold.line
    :punch(at) => @kind is :punch and @at == at
  }
}

pub fn Tool.is_on(self, folded: Paper) -> Bool { @kept_on(folded) == self }

// An arrow along the crease turns it, so that the next one moves it.
pub fn Tool.nudged(self, toward: Direction, folded: Paper) -> Tool {
  axis = toward.axis
  if @kind is :crease(current) and current != axis { return @changed_to(:crease(axis), folded) }
  Tool { kind: @kind, at: @at.moved_to(axis, @at.along(axis) + toward.step) }.kept_on(folded)
}

// Paper that's one cell wide has no line to crease, so the crease turns the other way.
fn Tool.kept_on(self, folded: Paper) -> Tool {
  var kind = @kind, at = @at
  if kind is :crease(axis) and not can_crease(folded, axis) {
    kind = if can_crease(folded, axis.other()) { :crease(axis.other()) } else { :punch }
  }

  for axis in Axis.all {
    (low, high) = folded.extent(axis)
    first = if kind == :crease(axis) { low + 1 } else { low }
    at = at.moved_to(axis, at.along(axis).clamp(first, high - 1))
  }

  Tool { kind, at }
}

fn can_crease(folded: Paper, axis: Axis) -> Bool {
  (low, high) = folded.extent(axis)
  high - low > 1
}

fn middle(folded: Paper) -> Cell {
  (left, right) = folded.extent(:x)
  (top, bottom) = folded.extent(:y)
  Cell { x: left + (right - left) / 2, y: top + (bottom - top) / 2 }
}
