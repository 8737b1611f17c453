// What a whole copy of the game does when the save can't be read or written, or a write is cut off.
import server/scenarios { main_host, remove_file, set_disk_fault, wait, write_file }
import ./machine {
  follow_hint, on_machine, press, quit, record_of, restart, save_contents, save_path, screen, start,
}
import ./player { left }

test "a save that can't be read is left alone for the whole run" with scenarios {
  on_machine(() => {
    quit(start("--level 4"))
    saved = save_contents()
    main_host().edit_disk(disk => disk.denied = [save_path])
    game = start()
    expect screen(game).contains("Level 1 of 12") and screen(game).contains("can't be read")

    main_host().edit_disk(disk => disk.denied = [])
    expect press(game, "a").contains("Not saved")
    quit(game)
    expect save_contents() == saved
  })
}

test "play goes on while the disk fails, and the next move or quitting tries again" with scenarios {
  on_machine(() => {
    game = start("--level 4")
    saved = save_contents()
    set_disk_fault(each(scenarios.DiskFault.full, scenarios.DiskFault.error))
    failed = press(game, "a")
    expect failed.contains("Not saved") and failed.contains("Folds ◆ ◇")
    expect press(game, left).contains("Not saved") and save_contents() == saved

    set_disk_fault(:ok)
    if each(true, false) {
      expect not press(game, "h").contains("Not saved")
      game.signal(:kill)
    } else {
      quit(game)
    }

    expect screen(start()).contains("Folds ◆ ◇")
  })
}

test "a write that fails after it has replaced the save is tried again" with scenarios {
  on_machine(() => {
    game = start()
    saved = save_contents()
    set_disk_fault(:error_after(1))
    expect press(game, "a").contains("Not saved") and save_contents() != saved
    set_disk_fault(:ok)
    expect not press(game, " ").contains("Not saved")
  })
}

test "the game can be won if the state folder is a plain file, and is saved once it's gone"
    with scenarios {
  on_machine(() => {
    write_file("/state", "plain")
    game = start()
    expect screen(game).contains("Not saved")
    for _ in 0..3 { expect follow_hint(game).contains("Not saved") }

    solved = press(game, "\r")
    expect solved.contains("Solved!") and solved.contains("Not saved")
    if each(true, false) { return quit(game) }

    remove_file("/state")
    expect not press(game, "n").contains("Not saved")
    expect record_of(restart(game)) == "Level 1 0 1, Total 0 1"
  })
}

test "a save that's out of reach for a while is written again once it's back" with scenarios {
  on_machine(() => {
    game = start()
    saved = save_contents()
    remove_file(save_path)
    set_disk_fault(:full)
    expect press(game, "ahu").contains("Not saved")

    set_disk_fault(:ok)
    write_file(save_path, saved)
    expect not press(game, "a").contains("Not saved")
  })
}

test "a kill or a power cut at any moment of a save leaves the old game or the new" with scenarios {
  on_machine(() => {
    game = start("--level 4")
    game.type_text("a")
    wait(2ms * each(0..20))
    was_shown = screen(game).contains("Folds ◆ ◇")
    if each(true, false) {
      game.signal(:kill)
    } else {
      main_host().power_loss()
      main_host().start()
    }

    shown = screen(start())
    expect shown.contains("Level 4 of 12") and not shown.contains("Not saved")
    if was_shown { expect shown.contains("Folds ◆ ◇") }
  })
}
