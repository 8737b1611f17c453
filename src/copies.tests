// Several copies of the game: which may write the save, even if its folder is replaced or removed
// during play, and what the others say.
import random
import sim
import server/scenarios {
  HostProcess, read_file_bytes, remove_file, start_command, wait, write_file,
}
import ./machine {
  FolderChange, change_folder, ctrl_c, on_machine, press, printed, quit, record_of, restart,
  save_contents, save_path, screen, start, win, winning_keys,
}
import ./mishaps { Mishap, replaced, second_copy }

test "a second copy begins from the save, and never writes it" with scenarios {
  on_machine(() => {
    first = start()
    folded = press(first, "a")
    second = start(each("", "--level 3"))
    if second.words().has("3") { _ = press(second, "u") }
    expect screen(second).contains("Not saved")
      and screen(second).lines()[..23] == folded.lines()[..23]
    expect press(second, "]").contains("Level 2 of 12")

    quit(first)
    expect press(second, "a").contains("Not saved")
    expect screen(restart(second)) == folded and not folded.contains("Not saved")
  })
}

test "a hint in a second copy isn't known to any other run" with scenarios {
  on_machine(() => {
    first = start()
    second = start()
    expect press(second, "h").contains("Hint: ")
    quit(second)
    game = restart(first)
    expect press(game, "{winning_keys()}\r").contains("Counts as unaided.")
  })
}

test "a second copy doesn't set a damaged save aside" with scenarios {
  on_machine(() => {
    _ = start()
    write_file(save_path, "oops")
    second = start()
    expect screen(second).contains("damaged, so it's left alone")
      and screen(second).contains("Not saved")
    quit(second, "a")
    expect save_contents() == "oops".bytes
  })
}

test "of copies that start and play at once, just one is saved" with scenarios {
  on_machine(() => {
    copies = [2, 4, 6].map(level => start_command("--level {level}", has_terminal: true))
    wait(1s)
    for game in copies { game.type_text("ah") }
    wait(1s)
    saved = copies.map(game => screen(game)).filter(shown => not shown.contains("Not saved"))
    for game in copies { game.type_text("q") }
    for game in copies { expect game.wait_for_exit(5s) == 0 }
    expect saved == [screen(start())]
  })
}

test "practice doesn't keep another copy from saving" with scenarios {
  on_machine(() => {
    _ = start("--seed 1")
    expect not screen(start()).contains("Not saved")
  })
}

test "a save that turns up during a run isn't written over" with scenarios {
  on_machine(() => {
    quit(start("--level 4"))
    saved = save_contents()
    remove_file(save_path)
    game = start()
    write_file(save_path, saved)
    expect press(game, "a").contains("Not saved")
    quit(game)
    expect save_contents() == saved
  })
}

test "a second copy says that it wasn't saved, and the first says nothing" with scenarios {
  on_machine(() => {
    first = start()
    change_folder(:copied)
    _ = press(first, "au")
    second = start()
    _ = press(second, "]")
    key = each("q", ctrl_c)
    quit(second, key: key)
    expect printed(second) == second_copy
    _ = win(first)
    quit(first, key: key)
    expect printed(first) == ""
  })
}

test "a second copy says that it was one, whatever else is wrong" with scenarios {
  on_machine(() => {
    first = start()
    older = save_contents()
    _ = press(first, "]")

    // After either of these two, a new copy can't tell that another is running.
    mishap = each(Mishap.all)
    is_early = mishap is not :removed_folder | :no_locks and each(true, false)
    if is_early { mishap.strike(older) }
    second = start()
    if not is_early { mishap.strike(older) }
    if each(true, false) { quit(first) }
    quit(second)
    expect printed(second) == second_copy
  })
}

test "a game whose save was taken by another copy says that it was replaced" with scenarios {
  on_machine(() => {
    first = start()
    _ = win(first)
    change_folder(:removed)
    other = start()
    if each(true, false) {
      quit(other)
      expect printed(other) == ""
    }

    expect press(first, "n").contains("Not saved")
    quit(first)
    expect printed(first) == replaced
  })
}

test "a copy that has saved in a replaced folder keeps it from a second copy" with scenarios {
  on_machine(() => {
    first = start()
    change_folder(:copied)
    expect not press(first, "au").contains("Not saved")
    saved = save_contents()
    second = start()
    expect screen(second).contains("Not saved")
    quit(second, "]")
    expect save_contents() == saved

    solved = win(first)
    game = restart(first)
    expect screen(game) == solved and not solved.contains("Not saved")
    expect record_of(game) == "Level 1 0 1, Total 0 1"
  })
}

test "a copy that has saved in a folder that was made again keeps it too" with scenarios {
  on_machine(() => {
    first = start()
    _ = win(first)
    change_folder(:emptied)
    _ = press(first, "n")
    second = start()
    expect screen(second).contains("Not saved")
    quit(second, "]")

    game = restart(first)
    expect screen(game).contains("Level 2 of 12")
    expect record_of(game) == "Level 1 0 1, Total 0 1"
  })
}

test "a copy that can't save in a new folder doesn't keep a later one from saving" with scenarios {
  on_machine(() => {
    first = start()
    change_folder(:removed)
    quit(start())
    expect press(first, "a").contains("Not saved")
    expect not screen(start()).contains("Not saved")
  })
}

// Each of three seats has a terminal. To play is to start a copy there, or to deal a new puzzle in
// the one that's running.
type Step = play(seat: Int) | quit(seat: Int) | change(FolderChange)

fn random_step(edit rng: random.Rng) -> Step {
  match rng.below(6) {
    0 => :change(FolderChange.all[rng.below(FolderChange.all.size)])
    1 => :quit(rng.below(3))
    else => :play(rng.below(3))
  }
}

test "only the last writer writes the save, until it quits or the folder changes" with scenarios {
  on_machine(() => {
    var rng = random.new(u64(each(0..20)))
    var running = Map.of_pairs([(0, start())])
    var last_writer: Int? = 0
    for _ in 0..24 {
      before = read_file_bytes(save_path)
      (seat, is_saving) = match random_step(edit rng) {
        :play(at) => (at, not play_at(edit running, at).contains("Not saved"))
        :quit(at) => {
          if running.swap_remove(at) is some(game) { quit(game) }
          if last_writer == at { last_writer = none }
          (at, false)
        }
        :change(change) => {
          change_folder(change)
          last_writer = none
          continue
        }
      }

      has_written = read_file_bytes(save_path) != before
      if last_writer is some(owner) {
        expect has_written == (seat == owner) and is_saving == (seat == owner)
      }

      if is_saving { last_writer = seat }
    }
  })
}

fn play_at(edit running: Map<Int, HostProcess>, seat: Int) -> Text {
  if running.get(seat) is some(game) { return press(game, "n") }
  game = start()
  running[seat] = game
  screen(game)
}

test "a folder that's replaced at any moment of a save is kept, if the move was saved there"
    with scenarios {
  on_machine(() => {
    first = start()
    operation = each(1..=30)
    change = each(FolderChange.all)
    (_, at_change) = sim.pause_at_file_operation(
      operation,
      1m,
      () => press(first, "]"),
      _ => {
        change_folder(change)
        read_file_bytes(save_path) else []
      },
    )

    if operation == 30 { expect at_change is none }  // So no operation was left out.

    has_saved_there = at_change != (read_file_bytes(save_path) else [])
    if has_saved_there { expect screen(start()).contains("Not saved") }
    expect not press(first, "]").contains("Not saved")
  })
}
