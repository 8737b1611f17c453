// What's kept from one run of the game to the next.
import unix
import server/scenarios { read_file_bytes }
import ./machine {
  follow_hint, on_machine, press, printed, quit, record_of, restart, save_path, screen, start,
  time_to_save, winning_keys,
}
import ./player { keys_for_seed_1, left }

test "a restart carries on with the same paper and tool, and undo goes on working" with scenarios {
  on_machine(() => {
    first = start("--level 4")
    flat = screen(first)
    folded = press(first, "a")
    before = press(first, "  {left}")
    expect before.contains("Level 4 of 12    Folds ◆ ◇    Punches ● ● ○")

    game = restart(first)
    expect screen(game) == before and not before.contains("Not saved")
    expect press(game, "u\t").contains("Folds ◆ ◇    Punches ● ● ●")
    expect press(game, "u") == flat and flat != folded
    expect press(game, "u").contains("There's nothing to undo.")
  })
}

test "a win stays unaided after a later hint and a restart" with scenarios {
  on_machine(() => {
    first = start()
    expect press(first, "{winning_keys()}\r").contains("Solved!")
    expect record_of(first) == "Level 1 1 0, Total 1 0"
    solved = press(first, "uh\r")

    game = restart(first)
    expect screen(game) == solved and solved.contains("Counts as unaided.")
    expect record_of(game) == "Level 1 1 0, Total 1 0"
    expect press(game, "n").contains("Level 2 of 12")
  })
}

test "the same puzzle comes next after a restart, and its hint is remembered" with scenarios {
  on_machine(() => {
    first = start()
    dealt = press(first, "]")
    game = restart(first, "hu")
    expect screen(game).contains("Level 1 of 12")
    expect press(game, "]") == dealt
    expect press(game, "{winning_keys()}\r", 2s).contains("Counts as with hints.")
    expect record_of(game) == "Level 2 0 1, Total 0 1"
  })
}

test "a kill loses no move, and an opening finishes after a restart" with scenarios {
  on_machine(() => {
    first = start("--level 12")
    for _ in 0..8 { _ = follow_hint(first) }
    before = press(first, "")
    first.signal(:kill)
    second = start()
    expect screen(second) == before and before.contains("Folds ◇ ◇ ◇ ◇    Punches ○ ○ ○ ○")

    third = restart(second, "\r")
    expect screen(third).contains("Opening the paper")
    expect press(third, "", 3s).contains("Counts as with hints.")
    expect record_of(third) == "Level 12 0 1, Total 0 1"
    expect record_of(restart(third)) == "Level 12 0 1, Total 0 1"
  })
}

test "a kill or a hangup loses no hint, start over, undo, change of puzzle or win" with scenarios {
  on_machine(() => {
    var game = start()
    signal = each(unix.SignalKind.kill, unix.SignalKind.hup)
    for keys in ["{winning_keys()}\r", "n", "h", "a", "c", "u", "u", "]"] {
      before = press(game, keys)
      game.signal(signal)
      expect game.wait_for_exit(5s) is not none
      game = start()
      expect screen(game) == before
    }

    // A win that's counted as its flap lands is saved then, so leaving it at startup keeps it.
    expect press(game, "{winning_keys()}\r").contains("Solved!")
    game.signal(signal)
    expect game.wait_for_exit(5s) is not none
    expect record_of(start("--level 9")) == "Level 1 1 0, Level 3 1 0, Total 2 0"
  })
}

test "undo takes back a start over after a restart, or after leaving the puzzle" with scenarios {
  on_machine(() => {
    first = start("--level 4")
    flat = screen(first)
    begun = press(first, "a  {left}")
    expect press(first, "c") == flat
    quit(first)

    game = start(each("", "--level 9"))
    if game.words().has("9") { _ = press(game, "u") }
    expect screen(game) == flat and press(game, "u") == begun
  })
}

test "a restart after quitting from the record shows the game, with its hint" with scenarios {
  on_machine(() => {
    first = start()
    hinted = press(first, "h")
    expect press(first, "r").contains("Your record")
    quit(first)
    expect printed(first) == ""
    expect screen(start()) == hinted and hinted.contains("Hint: ")
  })
}

test "a hangup keeps the tool's place" with scenarios {
  on_machine(() => {
    first = start()
    before = press(first, "\t{left}")
    first.signal(:hup)
    expect first.wait_for_exit(5s) is not none
    expect screen(start()) == before
  })
}

test "--seed leaves the save alone, and --level leaves the saved puzzle for a new one"
    with scenarios {
  on_machine(() => {
    first = start("--level 4")
    folded = press(first, "a")
    quit(first)
    saved = read_file_bytes(save_path)

    practice = start("--level 1 --seed 1")
    expect screen(practice).contains("Not saved")
    solved = press(practice, "{keys_for_seed_1}\r")
    expect solved.contains("4 matching")
      and solved.contains("Solved!")
      and solved.contains("Not saved")
    expect record_of(practice) == "Level 1 1 0, Total 1 0"
    expect press(practice, "r").contains("Not saved")
    quit(practice)
    expect read_file_bytes(save_path) == saved

    game = start("--level 9")
    expect screen(game).contains("Level 9 of 12    Folds ◆ ◆ ◆    Punches ● ● ●")
    expect record_of(game) == "" and press(game, "u") == folded
  })
}

test "undo reaches the last 50 puzzles after a restart" with scenarios {
  on_machine(() => {
    first = start()
    var screens: List<Text> = [screen(first)]
    for _ in 0..60 { screens.push(press(first, "n", time_to_save)) }

    game = restart(first)
    for back in 1..=50 { expect press(game, "u", time_to_save) == screens[60 - back] }
  })
}
