import ./helpers { fold, paper_after, pattern, punch }

test "a dealt puzzle has its level's limits, and can be won" (level: Level, seed: u32) {
  var rng = random.new(seed)
  dealt = deal(level, edit rng)
  wanted = plan_for(level)
  expect dealt.sheet() == wanted.sheet
  expect dealt.fold_limit() == wanted.folds and dealt.punch_limit() == wanted.punches

  // The solver is shown only the target, and its route has to use every fold and punch.
  var round = Round.new(dealt)
  route = find_route(round, Allowance { folds: wanted.folds, punches: wanted.punches })
  for move in route else panic("there's no route") { round.play(move) }
  expect round.is_won() and round.folds_left() == 0 and round.punches_left() == 0
}

test "a level can be solved without a trick only if it doesn't teach that one" {
  level = each(1..=last_level)
  var rng = random.new(level)
  wanted = plan_for(level)
  full = Allowance { folds: wanted.folds, punches: wanted.punches }
  for _ in 0..10 {
    start = Round.new(deal(level, edit rng))
    by_halving = find_route(start, Allowance { ..full, folds_off_center: false })
    by_punching_last = find_route(start, Allowance { ..full, punches_before_folding: false })
    expect (by_punching_last is none) == (wanted.trick is :early_punch)
    if wanted.trick is :halving { expect by_halving is not none }
    if wanted.trick is :off_center { expect by_halving is none }
  }
}

test "each level deals many different targets" {
  level = each(1..=last_level)
  var rng = random.new(0), targets = Set<Text>()
  for _ in 0..20 { targets.add(pattern(deal(level, edit rng).solution)) }
  expect targets.size >= 12
}

test "holes may cover 2 in 5 of the cells, and no more" {
  moves = [fold(:left, 1), punch(0, 0)]
  expect is_worth_solving(Puzzle { solution: paper_after(5, 1, moves) }, :halving)
  expect not is_worth_solving(Puzzle { solution: paper_after(4, 1, moves) }, :halving)
}

test "no level deals a target that's denser than that" {
  level = each(1..=last_level)
  var rng = random.new(level)
  for _ in 0..20 {
    target = pattern(deal(level, edit rng).solution)
    expect 3 * target.count("o") <= 2 * target.count(".")
  }
}
