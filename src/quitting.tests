// What the player is told on leaving a game that isn't saved.
import server/scenarios { write_file }
import ./machine {
  change_folder, ctrl_c, leave, on_machine, press, save_contents, save_path, start, win,
}
import ./player { left }

const second_copy = "Your game wasn't saved: another copy was running."
const replaced = "Your game wasn't saved: the save was replaced while you played."
const unusable = "Your game wasn't saved: the save can't be read or written."

test "a second copy says that it wasn't saved, and the first says nothing" with scenarios {
  on_machine(() => {
    first = start()
    change_folder(:copied)
    _ = press(first, "au")
    second = start()
    _ = press(second, "]")
    key = each("q", ctrl_c)
    expect leave(second, key) == second_copy
    _ = win(first)
    expect leave(first, key) == ""
  })
}

test "a game whose save was replaced says so, and leaves that save alone" with scenarios {
  on_machine(() => {
    game = start()
    older = save_contents()
    _ = win(game)
    _ = press(game, "n")
    write_file(save_path, older)
    _ = press(game, left)
    expect leave(game, each("q", ctrl_c)) == replaced and save_contents() == older
  })
}

test "a game whose save was taken by another copy says that it was replaced" with scenarios {
  on_machine(() => {
    first = start()
    _ = win(first)
    change_folder(:removed)
    other = start()
    if each(true, false) { expect leave(other) == "" }
    expect press(first, "n").contains("Not saved")
    expect leave(first) == replaced
  })
}

test "a game that can't be written says so, unless it's practice" with scenarios {
  on_machine(() => {
    write_file("/state", "plain")
    (arguments, said) = each(("", unusable), ("--seed 1", ""))
    game = start(arguments)
    _ = press(game, "a")
    expect leave(game) == said
  })
}
