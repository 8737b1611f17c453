// What the player is told on leaving a game that isn't saved.
import server/scenarios { main_host, set_disk_fault, write_file }
import ./machine {
  change_folder, ctrl_c, printed, on_machine, press, quit, screen, save_contents, save_path, start,
  win,
}
import ./main
import ./player { left }

const second_copy = "Your game wasn't saved: another copy was running."
const replaced = "Your game wasn't saved: the save was replaced while you played."
const unusable = "Your game wasn't saved: the save can't be read or written."

test "a second copy says that it wasn't saved, and the first says nothing" with scenarios {
  on_machine(() => {
    first = start()
    change_folder(:copied)
    _ = press(first, "au")
    second = start()
    _ = press(second, "]")
    key = each("q", ctrl_c)
    quit(second, key: key)
    expect printed(second) == second_copy
    _ = win(first)
    quit(first, key: key)
    expect printed(first) == ""
  })
}

test "a game whose save was replaced says so, and leaves that save alone" with scenarios {
  on_machine(() => {
    game = start()
    older = save_contents()
    _ = win(game)
    _ = press(game, "n")
    write_file(save_path, older)
    _ = press(game, left)
    quit(game, key: each("q", ctrl_c))
    expect printed(game) == replaced and save_contents() == older
  })
}

test "a game whose save was taken by another copy says that it was replaced" with scenarios {
  on_machine(() => {
    first = start()
    _ = win(first)
    change_folder(:removed)
    other = start()
    if each(true, false) {
      quit(other)
      expect printed(other) == ""
    }

    expect press(first, "n").contains("Not saved")
    quit(first)
    expect printed(first) == replaced
  })
}

test "a game that can't be written says so, unless it's practice" with scenarios {
  on_machine(() => {
    write_file("/state", "plain")
    (arguments, said) = each(("", unusable), ("--seed 1", ""))
    game = start(arguments)
    _ = press(game, "a")
    quit(game)
    expect printed(game) == said
  })
}

test "a game with no folder to save in says so" with scenarios {
  scenarios.run(main.main, autostart: false, settings: ["HOME="], () => {
    game = start()
    quit(game)
    expect printed(game) == unusable
  })
}

test "a game that's stopped by a signal says nothing" with scenarios {
  on_machine(() => {
    _ = start()
    second = start()
    second.signal(:term)
    expect second.wait_for_exit(5s) is not none and screen(second).is_blank()
  })
}

// What a lone copy says as it's left, by when the mishap came.
table Mishap      | before_start: Str | during_play: Str | after_last_move: Str {
  nothing         | ""                | ""               | ""
  older_save      | ""                | replaced         | replaced
  damaged_save    | ""                | ""               | ""
  unreadable_save | unusable          | unusable         | unusable
  removed_folder  | ""                | ""               | ""
  full_disk       | unusable          | unusable         | ""
  failing_disk    | unusable          | unusable         | ""
  no_locks        | unusable          | ""               | ""
}

type Timing = before_start | during_play | after_last_move

fn Mishap.strike(self, older: [u8]) {
  match self {
    :nothing => {}
    :older_save => write_file(save_path, older)
    :damaged_save => write_file(save_path, "oops")
    :unreadable_save => main_host().edit_disk(disk => disk.denied = [save_path])
    :removed_folder => change_folder(:removed)
    :full_disk => set_disk_fault(:full, optional: true)
    :failing_disk => set_disk_fault(:error, optional: true)
    :no_locks => main_host().edit_disk(disk => disk.has_flock = false)
  }
}

test "whatever goes wrong, I'm told why, or else my game comes back" with scenarios {
  set_time_limit(120s)
  on_machine(() => {
    (mishap, timing) = (each(Mishap.all), each(Timing.all))
    quit(start())
    older = save_contents()
    if timing is :before_start { mishap.strike(older) }
    game = start("--level 4")
    var shown = press(game, "a")
    if timing is not :before_start { mishap.strike(older) }
    if timing is :during_play { shown = press(game, each(left, "]{left}")) }

    quit(game, key: each("q", ctrl_c))
    said = printed(game)
    expect said == match timing {
      :before_start => mishap.before_start
      :during_play => mishap.during_play
      :after_last_move => mishap.after_last_move
    }

    set_disk_fault(:ok)
    main_host().edit_disk(disk => disk.has_flock = true)
    if said == "" { expect screen(start()) == shown }
  })
}

test "a second copy says that it was one, whatever else is wrong" with scenarios {
  on_machine(() => {
    first = start()
    older = save_contents()
    _ = press(first, "]")

    // After either of these two, a new copy can't tell that another is running.
    mishap = each(Mishap.all)
    is_early = mishap is not :removed_folder | :no_locks and each(true, false)
    if is_early { mishap.strike(older) }
    second = start()
    if not is_early { mishap.strike(older) }
    if each(true, false) { quit(first) }
    quit(second)
    expect printed(second) == second_copy
  })
}
