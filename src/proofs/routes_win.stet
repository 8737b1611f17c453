// Why a route that the search returns wins on real paper.
part of solver

// What one cell of the sheet needs, unless it has an extra hole.
spec fn cell_need(round: Round, cell: Cell) -> Need {
  if not is_pierced(round.puzzle.solution.moves, cell) { return :stay_whole }
  if is_pierced(round.paper.moves, cell) { :satisfied } else { :hole }
}

// The cell has no extra hole, and its stack needs whatever it does.
spec fn allows_for(stacks: Stacks, round: Round, cell: Cell) -> Bool {
  need = cell_need(round, cell)
  not (need is :stay_whole and is_pierced(round.paper.moves, cell))
    and (need is :satisfied or need == stacks.need(place_after(round.paper.moves, cell)))
}

// If the stack needs anything, that's because one of its cells does.
spec fn has_cause(stacks: Stacks, round: Round, place: Place) -> Bool {
  stacks.need(place) is :satisfied or any cell: Cell {
    round.paper.sheet.has(cell)
      and place_after(round.paper.moves, cell) == place
      and cell_need(round, cell) == stacks.need(place)
  }
}

spec fn stands_for(stacks: Stacks, round: Round) -> Bool {
  covers(round.paper.sheet, round.paper.moves, stacks.area())
    and (every cell: Cell {
      if round.paper.sheet.has(cell) { allows_for(stacks, round, cell) }
    })
    and (every place: Place { has_cause(stacks, round, place) })
}

spec fn meets(need: Need, is_punched: Bool) -> Bool {
  need is :satisfied or is_punched == (need is :hole)
}

spec fn solves(stacks: Stacks, route: [Move]) -> Bool {
  opaque

  stay_on(steps_of(route), stacks.area())
    and every place: Place { meets(stacks.need(place), pierces(steps_of(route), place)) }
}

proof fn solving_reaches_target(round: Round, stacks: Stacks, route: [Move]) {
  require stands_for(stacks, round), solves(stacks, route)

  claim reaches_target(round.puzzle, round.paper.moves, route)

  moves = round.paper.moves
  steps.stays_on_real_paper(round.paper.sheet, moves, route, stacks.area())
  prove every cell: Cell {
    if round.paper.sheet.has(cell) {
      is_pierced(moves + route, cell) == is_pierced(round.puzzle.solution.moves, cell)
    }
  } by {
    steps.pierces_real_paper(moves, route, cell)
  }
}

spec fn punches(cells: [Cell]) -> [Move] { cells.map(cell => Move.punch(cell)) }

spec fn places_of(cells: [Cell]) -> [Place] { cells.map(cell => place_of(cell)) }

// Punches that come first add their own holes to the rest's, and change nothing else.
proof fn punching_first(cells: [Cell], rest: [Move], area: Area) {
  require every cell in cells { area.has(place_of(cell)) }

  spec route = punches(cells) + rest
  claim every place: Place {
    pierces(steps_of(route), place)
      == (places_of(cells).has(place) or pierces(steps_of(rest), place))
  }

  claim stay_on(steps_of(route), area) == stay_on(steps_of(rest), area)
  claim folds_in(route) == folds_in(rest) and punches_in(route) == cells.size + punches_in(rest)

  if not cells.is_empty() {
    punching_first(cells[1..], rest, area)
    prove route == [Move.punch(cells[0])] + (punches(cells[1..]) + rest)
    prove steps_of(route)[1..] == steps_of(punches(cells[1..]) + rest)
    prove places_of(cells) == [place_of(cells[0])] + places_of(cells[1..])
  }
}

proof fn punching_solves(stacks: Stacks, holes: [Cell]) {
  require places_of(holes) == stacks.hole_places()

  claim solves(stacks, punches(holes))
  claim folds_in(punches(holes)) == 0 and punches_in(punches(holes)) == holes.size
  claim every cell in holes { stacks.need(place_of(cell)) is :hole }

  punching_first(holes, [], stacks.area())
}

spec fn trapped(places: [Place], crease: Crease, folded: Stacks) -> [Place] {
  places.filter(place => folded.need(crease.landing(place)) is :stay_whole)
}

proof fn folding_solves(stacks: Stacks, early: [Cell], fold: Fold, folded: Stacks, rest: [Move]) {
  spec crease = crease_of(fold)

  require stacks.area().folds_inward(crease), stacks.folds_into(crease, folded)
  require places_of(early) == trapped(stacks.hole_places(), crease, folded), solves(folded, rest)

  spec route = punches(early) + [Move.fold(fold)] + rest
  claim solves(stacks, route)
  claim folds_in(route) == 1 + folds_in(rest) and punches_in(route) == early.size + punches_in(rest)
  claim every cell in early { stacks.need(place_of(cell)) is :hole }

  later = [Move.fold(fold)] + rest
  punching_first(early, later, stacks.area())
  prove steps_of(later)[1..] == steps_of(rest)
  prove every place: Place { meets(stacks.need(place), pierces(steps_of(route), place)) } by {
    prove pierces(steps_of(later), place) == pierces(steps_of(rest), crease.landing(place))
    prove meets(folded.need(crease.landing(place)), pierces(steps_of(rest), crease.landing(place)))
  }
}
