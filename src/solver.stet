// Finds a route from any position to the target, or finds that there's none.
//
// The search tries only folds, since the punches follow from them. A fold only ever joins stacks,
// so a stack is best punched as late as it can be: either just before a fold would join it to paper
// that has to stay whole, or after the last fold.
import ./grid { Axis, Cell, Fold, Move }
import ./round { Round }

// What a route may use.
pub data Allowance {
  folds: Size,
  punches: Size,
  folds_off_center: Bool = true,
  punches_before_folding: Bool = true,
}

// What a stack of layers needs. When stacks are joined, the one that's listed later decides.
type Need =
  | satisfied   // Every layer has the hole that it should have.
  | hole        // Every layer should have a hole, and at least one doesn't yet.
  | stay_whole  // Some layer mustn't be punched.

// Folded paper, reduced to the need of each stack. It covers a rectangle of the table.
type Stacks { corner: Cell, columns: Int, rows: Int, needs: List<Need> }

// Returns the moves that are still needed for a win, which are none at all if the holes are right.
pub fn find_route(round: Round, allowance: Allowance) -> List<Move>? {
  search(try stacks_of(round), allowance)
}

// Returns none if there's an extra hole, or if a missing one can't be punched without making one.
fn stacks_of(round: Round) -> Stacks? {
  (left, right) = round.paper.extent(:x)
  (top, bottom) = round.paper.extent(:y)
  var stacks = Stacks.new(Cell { x: left, y: top }, right - left, bottom - top)
  for cell in round.paper.sheet.cells() {
    need: Need = match round.mark(cell) {
      :matching => :satisfied
      :missing => :hole
      :blank => :stay_whole
      :extra => return none
    }

    if not stacks.join(round.paper.place_of(cell), need) { return none }
  }

  stacks
}

fn search(stacks: Stacks, allowance: Allowance) -> List<Move>? {
  holes = stacks.needs.count(need => need is :hole)
  if holes <= allowance.punches { return stacks.punches_where(_ => true) }

  // At best, a fold halves the number of stacks that need a hole.
  if holes > allowance.punches * 2.pow(allowance.folds) { return none }

  for fold in stacks.folds(allowance.folds_off_center) {
    folded = stacks.after(fold)
    early = stacks.punches_where(place => folded.need_at(landing(fold, place)) is :stay_whole)
    if early.size > if allowance.punches_before_folding { allowance.punches } else { 0 } {
      continue
    }

    rest = Allowance {
      ..allowance,
      folds: allowance.folds - 1,
      punches: allowance.punches - early.size,
    }

    if search(folded, rest) is some(route) { return early + [:fold(fold)] + route }
  }

  none
}

fn Stacks.new(corner: Cell, columns: Int, rows: Int) -> Stacks {
  Stacks { corner, columns, rows, needs: List.filled(columns * rows, Need.satisfied) }
}

fn Stacks.index_of(self, place: Cell) -> Int {
  (place.y - @corner.y) * @columns + place.x - @corner.x
}

fn Stacks.place_at(self, index: Int) -> Cell {
  Cell { x: @corner.x + index % @columns, y: @corner.y + index / @columns }
}

fn Stacks.need_at(self, place: Cell) -> Need { @needs[@index_of(place)] }

// Adds layers to a stack. Returns false if that traps a missing hole with paper that has to stay
// whole.
fn Stacks.join(edit self, place: Cell, need: Need) -> Bool {
  index = @index_of(place)
  had = @needs[index]
  if Int(need) > Int(had) { @needs[index] = need }
  (had, need) is not (:hole, :stay_whole) | (:stay_whole, :hole)
}

// Returns a punch for each stack that needs a hole and passes the test.
fn Stacks.punches_where(self, is_due: fn(Cell) -> Bool) -> List<Move> {
  var punches = List<Move>()
  for index, need in @needs {
    if need is :hole and is_due(@place_at(index)) { punches.push(:punch(@place_at(index))) }
  }

  punches
}

// Returns one fold for each crease, which lifts the smaller side. Lifting the other side would
// make a mirror image of the same stacks.
fn Stacks.folds(self, allows_off_center: Bool) -> List<Fold> {
  var folds = List<Fold>()
  for axis in Axis.all {
    length = if axis is :x { @columns } else { @rows }
    for before in 1..length {
      after = length - before
      if before != after and not allows_off_center { continue }
      toward = if before < after { axis.forward } else { axis.backward }
      folds.push(Fold { toward, line: @corner.along(axis) + before })
    }
  }

  folds
}

// The fold has to be one that doesn't overhang.
fn Stacks.after(self, fold: Fold) -> Stacks {
  Cell { x, y } = @corner
  var folded = match fold.toward {
    :left => Stacks.new(@corner, fold.line - x, @rows)
    :right => Stacks.new(Cell { x: fold.line, y }, x + @columns - fold.line, @rows)
    :up => Stacks.new(@corner, @columns, fold.line - y)
    :down => Stacks.new(Cell { x, y: fold.line }, @columns, y + @rows - fold.line)
  }

  // The search punches any hole that this traps before it makes the fold.
  for index, need in @needs { _ = folded.join(landing(fold, @place_at(index)), need) }
  folded
}

fn landing(fold: Fold, place: Cell) -> Cell {
  place.moved_to(fold.toward.axis, fold.landing(place.along(fold.toward.axis)))
}
