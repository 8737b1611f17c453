// Places and creases as the solver's proofs see them. They're like grid's cells and folds, but
// their coordinates have no limit, so a proof can always mirror one. The game never runs any of
// this.
import ./grid { Axis, Cell, Fold }

pub spec data Place { x: Int, y: Int }

pub spec fn place_of(cell: Cell) -> Place { Place { x: cell.x, y: cell.y } }

pub spec fn Place.along(self, axis: Axis) -> Int {
  if axis is :x { @x } else { @y }
}

pub spec fn Place.moved_to(self, axis: Axis, at: Int) -> Place {
  if axis is :x { Place { x: at, y: @y } } else { Place { x: @x, y: at } }
}

// The paper at coordinates below `line` either stays down, or is the flap.
pub spec data Crease { axis: Axis, line: Int, keeps_low: Bool }

pub spec fn crease_of(fold: Fold) -> Crease {
  Crease { axis: fold.toward.axis, line: fold.line, keeps_low: fold.toward is :left | :up }
}

pub spec fn Crease.keeps(self, place: Place) -> Bool { (place.along(@axis) < @line) == @keeps_low }

pub spec fn Crease.mirror(self, place: Place) -> Place {
  place.moved_to(@axis, 2 * @line - 1 - place.along(@axis))
}

// Where the fold leaves the paper that was at this place.
pub spec fn Crease.landing(self, place: Place) -> Place {
  if @keeps(place) { place } else { @mirror(place) }
}

// A rectangle of the table, from `low` up to but not including `high`.
pub spec data Area { low: Place, high: Place }

pub spec fn Area.has(self, place: Place) -> Bool {
  @low.x <= place.x < @high.x and @low.y <= place.y < @high.y
}

pub spec fn Area.is_split_at(self, axis: Axis, line: Int) -> Bool {
  @low.along(axis) < line < @high.along(axis)
}

// The part that isn't lifted.
pub spec fn Area.kept_by(self, crease: Crease) -> Area {
  if crease.keeps_low {
    Area { low: @low, high: @high.moved_to(crease.axis, crease.line) }
  } else {
    Area { low: @low.moved_to(crease.axis, crease.line), high: @high }
  }
}

// The fold on this line that lifts the smaller side, and so doesn't overhang.
pub spec fn Area.crease_at(self, axis: Axis, line: Int) -> Crease {
  Crease { axis, line, keeps_low: line - @low.along(axis) >= @high.along(axis) - line }
}

pub spec fn Area.folds_inward(self, crease: Crease) -> Bool {
  @is_split_at(crease.axis, crease.line) and crease == @crease_at(crease.axis, crease.line)
}
