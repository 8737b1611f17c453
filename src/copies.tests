// Which copy of the game may write the save, when its folder is replaced or removed during play.
import random { Rng }
import sim
import server/scenarios { HostProcess, read_file_bytes }
import ./machine {
  FolderChange, change_folder, on_machine, save_path, press, quit, record_of, restart,
  save_contents, screen, start, win,
}

test "a copy that has saved in a replaced folder keeps it from a second copy" with scenarios {
  on_machine(() => {
    first = start()
    change_folder(:copied)
    expect not press(first, "au").contains("Not saved")
    saved = save_contents()
    second = start()
    expect screen(second).contains("Not saved")
    quit(second, "]")
    expect save_contents() == saved

    solved = win(first)
    game = restart(first)
    expect screen(game) == solved and not solved.contains("Not saved")
    expect record_of(game) == "Level 1 0 1, Total 0 1"
  })
}

test "a copy that has saved in a folder that was made again keeps it too" with scenarios {
  on_machine(() => {
    first = start()
    _ = win(first)
    change_folder(:emptied)
    _ = press(first, "n")
    second = start()
    expect screen(second).contains("Not saved")
    quit(second, "]")

    game = restart(first)
    expect screen(game).contains("Level 2 of 12")
    expect record_of(game) == "Level 1 0 1, Total 0 1"
  })
}

test "a copy that can't save in a new folder doesn't keep a later one from saving" with scenarios {
  on_machine(() => {
    first = start()
    change_folder(:removed)
    quit(start())
    expect press(first, "a").contains("Not saved")
    expect not screen(start()).contains("Not saved")
  })
}

// Each of three seats has a terminal. To play is to start a copy there, or to deal a new puzzle in
// the one that's running.
type Step = play(seat: Int) | quit(seat: Int) | change(FolderChange)

fn random_step(edit rng: Rng) -> Step {
  match rng.below(6) {
    0 => :change(FolderChange.all[rng.below(FolderChange.all.size)])
    1 => :quit(rng.below(3))
    else => :play(rng.below(3))
  }
}

test "only the last writer writes the save, until it quits or the folder changes" with scenarios {
  on_machine(() => {
    var rng = random.new(u64(each(0..20)))
    var running = Map.of_pairs([(0, start())])
    var last_writer: Int? = 0
    for _ in 0..24 {
      before = read_file_bytes(save_path)
      (seat, is_saving) = match random_step(edit rng) {
        :play(at) => (at, not play_at(edit running, at).contains("Not saved"))
        :quit(at) => {
          if running.swap_remove(at) is some(game) { quit(game) }
          if last_writer == at { last_writer = none }
          (at, false)
        }
        :change(change) => {
          change_folder(change)
          last_writer = none
          continue
        }
      }

      has_written = read_file_bytes(save_path) != before
      if last_writer is some(owner) {
        expect has_written == (seat == owner) and is_saving == (seat == owner)
      }

      if is_saving { last_writer = seat }
    }
  })
}

fn play_at(edit running: Map<Int, HostProcess>, seat: Int) -> Text {
  if running.get(seat) is some(game) { return press(game, "n") }
  game = start()
  running[seat] = game
  screen(game)
}

test "a folder that's replaced at any moment of a save is kept, if the move was saved there"
    with scenarios {
  on_machine(() => {
    first = start()
    operation = each(1..=30)
    change = each(FolderChange.all)
    (_, at_change) = sim.pause_at_file_operation(
      operation,
      1m,
      () => press(first, "]"),
      _ => {
        change_folder(change)
        read_file_bytes(save_path) else []
      },
    )

    if operation == 30 { expect at_change is none }  // So no operation was left out.

    has_saved_there = at_change != (read_file_bytes(save_path) else [])
    if has_saved_there { expect screen(start()).contains("Not saved") }
    expect not press(first, "]").contains("Not saved")
  })
}
