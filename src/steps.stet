// Routes as the solver's proofs see them. real_paper follows a cell from the flat sheet through all
// its moves, whereas a search looks ahead from paper that's already folded. The lemmas here show
// that the two agree. The game never runs any of this.
import ./grid { Axis, Cell, Move, Sheet }
import ./places { Area, Crease, Place, crease_of, place_of }
import ./real_paper { are_possible, is_pierced, is_possible, lies_at, never_tears }

pub spec type Step = fold(Crease) | punch(Place)

pub spec fn step_of(move: Move) -> Step {
  match move {
    :fold(fold) => :fold(crease_of(fold))
    :punch(cell) => :punch(place_of(cell))
  }
}

pub spec fn steps_of(moves: [Move]) -> [Step] { moves.map(move => step_of(move)) }

// The steps make a hole in the paper that lies at this place before them.
pub spec fn pierces(steps: [Step], place: Place) -> Bool {
  first = steps.first() else return false
  match first {
    :fold(crease) => pierces(steps[1..], crease.landing(place))
    :punch(at) => at == place or pierces(steps[1..], place)
  }
}

// Each step is within the part of the area that no earlier step has lifted.
pub spec fn stay_on(steps: [Step], area: Area) -> Bool {
  first = steps.first() else return true
  match first {
    :fold(crease) =>
      area.is_split_at(crease.axis, crease.line) and stay_on(steps[1..], area.kept_by(crease))
    :punch(at) => area.has(at) and stay_on(steps[1..], area)
  }
}

pub spec fn place_after(moves: [Move], cell: Cell) -> Place {
  Place { x: lies_at(moves, :x, cell.x), y: lies_at(moves, :y, cell.y) }
}

// There's paper all over the area.
pub spec fn covers(sheet: Sheet, moves: [Move], area: Area) -> Bool {
  opaque

  (every x in area.low.x..area.high.x { reaches(sheet, moves, :x, x) })
    and (every y in area.low.y..area.high.y { reaches(sheet, moves, :y, y) })
}

pub spec fn reaches(sheet: Sheet, moves: [Move], axis: Axis, at: Int) -> Bool {
  any i in 0..sheet.length(axis) { lies_at(moves, axis, i) == at }
}

pub proof fn pierces_real_paper(earlier: [Move], route: [Move], cell: Cell) {
  decreases route.size
  claim is_pierced(earlier + route, cell)
    == (is_pierced(earlier, cell) or pierces(steps_of(route), place_after(earlier, cell)))

  if route.first() is some(move) { pierces_real_paper(earlier + [move], route[1..], cell) }
}

pub proof fn stays_on_real_paper(sheet: Sheet, earlier: [Move], route: [Move], area: Area) {
  require are_possible(sheet, earlier), covers(sheet, earlier, area), stay_on(steps_of(route), area)
  decreases route.size

  claim are_possible(sheet, earlier + route)

  if route.first() is some(move) {
    rest = if move is :fold(fold) { area.kept_by(crease_of(fold)) } else { area }
    one_move_on(sheet, earlier, move, area)
    stays_on_real_paper(sheet, earlier + [move], route[1..], rest)
  }
}

proof fn one_move_on(sheet: Sheet, earlier: [Move], move: Move, area: Area) {
  require are_possible(sheet, earlier), covers(sheet, earlier, area)
  require match move {
    :fold(fold) => area.is_split_at(fold.toward.axis, fold.line)
    :punch(cell) => area.has(place_of(cell))
  }

  claim are_possible(sheet, earlier + [move])
  claim covers(
    sheet,
    earlier + [move],
    if move is :fold(fold) { area.kept_by(crease_of(fold)) } else { area },
  )

  match move {
    :fold(fold) => prove reaches(sheet, earlier, fold.toward.axis, fold.line - 1) and reaches(sheet, earlier, fold.toward.axis, fold.line)
    :punch(cell) => prove reaches(sheet, earlier, :x, cell.x) and reaches(sheet, earlier, :y, cell.y)
  }
}

// Paper doesn't tear, so there's no gap between its edges.
pub proof fn covers_between_edges(sheet: Sheet, moves: [Move], area: Area) {
  require reaches(sheet, moves, :x, area.low.x), reaches(sheet, moves, :x, area.high.x - 1)
  require reaches(sheet, moves, :y, area.low.y), reaches(sheet, moves, :y, area.high.y - 1)

  claim covers(sheet, moves, area)

  prove every x in area.low.x..area.high.x { reaches(sheet, moves, :x, x) } by {
    leaves_no_gap(moves, :x, sheet.columns, x)
  }

  prove every y in area.low.y..area.high.y { reaches(sheet, moves, :y, y) } by {
    leaves_no_gap(moves, :y, sheet.rows, y)
  }
}

proof fn leaves_no_gap(moves: [Move], axis: Axis, length: Int, at: Int) {
  claim (any i in 0..length { lies_at(moves, axis, i) == at })
    or (every i in 0..length { lies_at(moves, axis, i) < at })
    or (every i in 0..length { lies_at(moves, axis, i) > at })

  if length > 1 {
    leaves_no_gap(moves, axis, length - 1, at)
    never_tears(moves, axis, length - 2)
  }
}

pub spec fn fold_steps(steps: [Step]) -> Int { steps.count(step => step is :fold(_)) }

pub spec fn punch_steps(steps: [Step]) -> Int { steps.count(step => step is :punch(_)) }

// The same steps, as seen in a mirror that stands on this crease.
pub spec fn mirrored(steps: [Step], mirror: Crease) -> [Step] {
  steps.map(step => mirrored_step(step, mirror))
}

spec fn mirrored_step(step: Step, mirror: Crease) -> Step {
  match step {
    :punch(at) => :punch(mirror.mirror(at))
    :fold(crease) if crease.axis != mirror.axis => step
    :fold(crease) => :fold(Crease {
      ..crease,
      line: 2 * mirror.line - crease.line,
      keeps_low: not crease.keeps_low,
    })
  }
}

pub proof fn mirroring_keeps_counts(steps: [Step], mirror: Crease) {
  claim fold_steps(mirrored(steps, mirror)) == fold_steps(steps)
  claim punch_steps(mirrored(steps, mirror)) == punch_steps(steps)
}

pub proof fn mirroring_mirrors_holes(steps: [Step], mirror: Crease, place: Place) {
  claim pierces(mirrored(steps, mirror), place) == pierces(steps, mirror.mirror(place))

  if mirrored(steps, mirror).first() is some(first) {
    mirroring_mirrors_holes(
      steps[1..],
      mirror,
      if first is :fold(crease) { crease.landing(place) } else { place },
    )
  }
}

// A punch reaches one place, and each fold before it at most doubles that.
pub proof fn folds_at_most_double(places: [Place], steps: [Step], folds: Int) {
  require places.all_distinct(place => place), fold_steps(steps) <= folds
  decreases steps.size

  claim places.count(place => pierces(steps, place)) <= punch_steps(steps) * 2.power(folds)

  if steps.first() is some(first) {
    rest = steps[1..]
    match first {
      :punch(at) => {
        folds_at_most_double(places, rest, folds)
        count_either(
          places,
          place => pierces(steps, place),
          place => pierces(rest, place),
          place => place == at,
        )
      }
      :fold(crease) => {
        flap = mirrored(rest, crease)
        mirroring_keeps_counts(rest, crease)
        folds_at_most_double(places, rest, folds - 1)
        folds_at_most_double(places, flap, folds - 1)
        prove every place in places {
          if pierces(steps, place) { pierces(rest, place) or pierces(flap, place) }
        } by {
          mirroring_mirrors_holes(rest, crease, place)
        }

        count_either(
          places,
          place => pierces(steps, place),
          place => pierces(rest, place),
          place => pierces(flap, place),
        )
      }
    }
  }
}

proof fn count_either(
  places: [Place],
  test: fn(Place) -> Bool,
  one: fn(Place) -> Bool,
  other: fn(Place) -> Bool,
) {
  require every place in places {
    if test(place) { one(place) or other(place) }
  }

  claim places.count(test) <= places.count(one) + places.count(other)
}
