// Folded paper as the solver sees it, which is just what each stack of layers needs.
import ./grid { Axis, Cell, Fold }
import ./places { Area, Crease, Place, crease_of, place_of }

// When stacks are joined, the need that's listed later decides.
pub type Need =
  | satisfied   // Every layer has the hole that it should have.
  | hole        // Every layer should have a hole, and at least one doesn't yet.
  | stay_whole  // Some layer mustn't be punched.

pub spec fn joined(one: Need, other: Need) -> Need {
  if one is :stay_whole or other is :satisfied { one } else { other }
}

// The stacks cover a rectangle of the table, and their needs are in reading order.
pub type Stacks { corner: Cell, columns: Size, rows: Size, needs: List<Need> }
  claim @columns > 0 and @rows > 0 and @needs.size == @columns * @rows

pub spec fn Stacks.area(self) -> Area {
  Area { low: place_of(@corner), high: Place { x: @corner.x + @columns, y: @corner.y + @rows } }
}

// The bare table needs nothing.
pub spec fn Stacks.need(self, place: Place) -> Need {
  opaque

  claim @area().has(place) or result is :satisfied

  if @area().has(place) { @needs[@index(place)] } else { :satisfied }
}

pub fn Stacks.new(corner: Cell, columns: Int, rows: Int) -> Stacks {
  require columns > 0 and rows > 0

  claim result.area()
    == Area { low: place_of(corner), high: Place { x: corner.x + columns, y: corner.y + rows } }
  claim every place: Place { result.need(place) is :satisfied }

  Stacks { corner, columns, rows, needs: List.filled(columns * rows, Need.satisfied) }
}

pub fn Stacks.need_at(self, place: Cell) -> Need {
  claim if @area().has(place_of(place)) { result == @need(place_of(place)) }

  @needs[@index_of(place)]
}

// Adds layers to a stack. Returns false if that traps a missing hole with paper that has to stay
// whole.
pub fn Stacks.join(edit self, place: Cell, need: Need) -> Bool {
  proved require @area().has(place_of(place))

  spec before = old @need(place_of(place))
  claim @area() == old @area()
  claim every other: Place {
    @need(other) == if other == place_of(place) { joined(before, need) } else { old @need(other) }
  }

  claim result == (before == need or before is :satisfied or need is :satisfied)

  index = @index_of(place)
  had = @needs[index]
  if Int(need) > Int(had) { @needs[index] = need }

  (had, need) is not (:hole, :stay_whole) | (:stay_whole, :hole)
}

pub fn Stacks.hole_count(self) -> Size {
  claim result == @hole_places().size

  proof holes_are_listed_once(self, @needs.size)
  @needs.count(need => need is :hole)
}

// Returns the places that need a hole, in reading order.
pub fn Stacks.holes(self) -> List<Cell> {
  claim result.map(cell => place_of(cell)) == @hole_places()

  var holes = List<Cell>()
  for index, need in @needs {
    if need is :hole { holes.push(@place_at(index)) }
  }

  holes
}

pub spec fn Stacks.hole_places(self) -> [Place] {
  opaque

  claim result.all_distinct(place => place)
  claim every place: Place { result.has(place) == (@need(place) is :hole) }

  proof holes_are_listed_once(self, @needs.size)

  holes_before(self, @needs.size)
}

// Returns one fold for each crease, which lifts the smaller side. Lifting the other side would
// make a mirror image of the same stacks.
pub fn Stacks.folds(self, allows_off_center: Bool) -> List<Fold> {
  claim every fold in result { @area().folds_inward(crease_of(fold)) }
  claim every crease: Crease {
    if allows_off_center and @area().folds_inward(crease) {
      any fold in result { crease_of(fold) == crease }
    }
  }

  @folds_across(:x, allows_off_center) + @folds_across(:y, allows_off_center)
}

fn Stacks.folds_across(self, axis: Axis, allows_off_center: Bool) -> List<Fold> {
  claim every fold in result { @area().folds_inward(crease_of(fold)) }
  claim every crease: Crease {
    if allows_off_center and crease.axis == axis and @area().folds_inward(crease) {
      any fold in result { crease_of(fold) == crease }
    }
  }

  var folds = List<Fold>()
  length = if axis is :x { @columns } else { @rows }
  for before in 1..length {
    invariant every crease: Crease {
      if allows_off_center
          and crease.axis == axis
          and @area().folds_inward(crease)
          and crease.line < @corner.along(axis) + before {
        any fold in folds { crease_of(fold) == crease }
      }
    }

    after = length - before
    if before != after and not allows_off_center { continue }
    toward = if before < after { axis.forward } else { axis.backward }
    folds.push(Fold { toward, line: @corner.along(axis) + before })
  }

  folds
}

// Each stack that stays down is joined by its mirror image.
pub spec fn Stacks.folds_into(self, crease: Crease, folded: Stacks) -> Bool {
  folded.area() == @area().kept_by(crease) and every place: Place {
    if crease.keeps(place) {
      folded.need(place) == joined(@need(place), @need(crease.mirror(place)))
    }
  }
}

pub fn Stacks.after(self, fold: Fold) -> Stacks {
  spec crease = crease_of(fold)
  proved require @area().folds_inward(crease)

  claim @folds_into(crease, result)

  Cell { x, y } = @corner
  var folded = match fold.toward {
    :left => Stacks.new(@corner, fold.line - x, @rows)
    :right => Stacks.new(Cell { x: fold.line, y }, x + @columns - fold.line, @rows)
    :up => Stacks.new(@corner, @columns, fold.line - y)
    :down => Stacks.new(Cell { x, y: fold.line }, @columns, y + @rows - fold.line)
  }

  // The search punches any hole that this traps before it makes the fold.
  for index, need in @needs {
    invariant folded.area() == @area().kept_by(crease)
    invariant every place: Place {
      if crease.keeps(place) {
        folded.need(place)
          == joined(need_before(self, index, place), need_before(self, index, crease.mirror(place)))
      }
    }

    proof one_more_need(self, index)
    _ = folded.join(landing(fold, @place_at(index)), need)
  }

  folded
}

pub fn landing(fold: Fold, place: Cell) -> Cell {
  claim place_of(result) == crease_of(fold).landing(place_of(place))

  place.moved_to(fold.toward.axis, fold.landing(place.along(fold.toward.axis)))
}

fn Stacks.index_of(self, place: Cell) -> Int {
  claim result == @index(place_of(place))

  (place.y - @corner.y) * @columns + place.x - @corner.x
}

fn Stacks.place_at(self, index: Size) -> Cell {
  claim place_of(result) == @place(index)

  Cell { x: @corner.x + index % @columns, y: @corner.y + index / @columns }
}

// The rest is for proofs, which follow the loops over `needs` an index at a time.

spec fn Stacks.index(self, place: Place) -> Int {
  opaque

  claim if @area().has(place) { 0 <= result < @needs.size }

  (place.y - @corner.y) * @columns + place.x - @corner.x
}

spec fn Stacks.place(self, index: Int) -> Place {
  opaque

  Place { x: @corner.x + index % @columns, y: @corner.y + index / @columns }
}

// A place's need, counting only the stacks before this index.
spec fn need_before(stacks: Stacks, end: Int, place: Place) -> Need {
  opaque

  claim if end <= 0 { result is :satisfied }
  claim if end >= stacks.needs.size { result == stacks.need(place) }

  if stacks.index(place) < end { stacks.need(place) } else { :satisfied }
}

proof fn one_more_need(stacks: Stacks, index: Int) {
  require 0 <= index < stacks.needs.size

  claim need_before(stacks, index, stacks.place(index)) is :satisfied
  claim every place: Place {
    need_before(stacks, index + 1, place)
      == if place == stacks.place(index) {
        stacks.needs[index]
      } else {
        need_before(stacks, index, place)
      }
  }
}

spec fn holes_before(stacks: Stacks, end: Int) -> [Place] {
  if not 0 < end <= stacks.needs.size { return [] }
  earlier = holes_before(stacks, end - 1)
  if stacks.needs[end - 1] is :hole { earlier + [stacks.place(end - 1)] } else { earlier }
}

proof fn holes_are_listed_once(stacks: Stacks, end: Int) {
  require 0 <= end <= stacks.needs.size

  spec holes = holes_before(stacks, end)
  claim holes.size == stacks.needs[..end].count(need => need is :hole)
  claim holes.all_distinct(place => place)
  claim every place: Place {
    holes.has(place) == (need_before(stacks, end, place) is :hole)
  }

  if end > 0 { holes_are_listed_once(stacks, end - 1) }
}
