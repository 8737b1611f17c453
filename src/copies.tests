// Which copy of the game may write the save, when its folder is replaced or removed during play.
import server/scenarios
import ./machine {
  change_folder, on_machine, press, quit, record_of, restart, save_contents, screen, start, win,
}

test "a copy that has saved in a replaced folder keeps it from a second copy" with scenarios {
  on_machine(() => {
    first = start()
    change_folder(:copied)
    expect not press(first, "au").contains("Not saved")
    saved = save_contents()
    second = start()
    expect screen(second).contains("Not saved")
    quit(second, "]")
    expect save_contents() == saved

    solved = win(first)
    game = restart(first)
    expect screen(game) == solved and not solved.contains("Not saved")
    expect record_of(game) == "Level 1 0 1, Total 0 1"
  })
}

test "a copy that has saved in a folder that was made again keeps it too" with scenarios {
  on_machine(() => {
    first = start()
    _ = win(first)
    change_folder(:emptied)
    _ = press(first, "n")
    second = start()
    expect screen(second).contains("Not saved")
    quit(second, "]")

    game = restart(first)
    expect screen(game).contains("Level 2 of 12")
    expect record_of(game) == "Level 1 0 1, Total 0 1"
  })
}
