// What the player is told on leaving a game that isn't saved.
import server/scenarios { main_host, set_disk_fault, write_file }
import ./machine {
  ctrl_c, on_machine, press, printed, quit, save_contents, save_path, screen, start, win,
}
import ./main
import ./mishaps { Mishap, replaced, unusable }
import ./player { left }

test "a game whose save was replaced says so, and leaves that save alone" with scenarios {
  on_machine(() => {
    game = start()
    older = save_contents()
    _ = win(game)
    _ = press(game, "n")
    write_file(save_path, older)
    _ = press(game, left)
    quit(game, key: each("q", ctrl_c))
    expect printed(game) == replaced and save_contents() == older
  })
}

test "a game that can't be written says so, unless it's practice" with scenarios {
  on_machine(() => {
    write_file("/state", "plain")
    (arguments, said) = each(("", unusable), ("--seed 1", ""))
    game = start(arguments)
    _ = press(game, "a")
    quit(game)
    expect printed(game) == said
  })
}

test "a game with no folder to save in says so" with scenarios {
  scenarios.run(main.main, autostart: false, settings: ["HOME="], () => {
    game = start()
    quit(game)
    expect printed(game) == unusable
  })
}

test "a game that's stopped by a signal says nothing" with scenarios {
  on_machine(() => {
    _ = start()
    second = start()
    second.signal(:term)
    expect second.wait_for_exit(5s) is not none and screen(second).is_blank()
  })
}

type Timing = before_start | during_play | after_last_move

test "whatever goes wrong, I'm told why, or else my game comes back" with scenarios {
  set_time_limit(120s)
  on_machine(() => {
    (mishap, timing) = (each(Mishap.all), each(Timing.all))
    quit(start())
    older = save_contents()
    if timing is :before_start { mishap.strike(older) }
    game = start("--level 4")
    var shown = press(game, "a")
    if timing is not :before_start { mishap.strike(older) }
    if timing is :during_play { shown = press(game, each(left, "]{left}")) }

    quit(game, key: each("q", ctrl_c))
    said = printed(game)
    expect said == match timing {
      :before_start => mishap.before_start
      :during_play => mishap.during_play
      :after_last_move => mishap.after_last_move
    }

    set_disk_fault(:ok)
    main_host().edit_disk(disk => disk.has_flock = true)
    if said == "" { expect screen(start()) == shown }
  })
}
