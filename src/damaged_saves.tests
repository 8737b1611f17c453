// What a whole copy of the game does with a damaged save.
import random
import server/scenarios { read_file_bytes, remove_file, write_file }
import ./machine {
  folder, on_machine, press, printed, quit, record_of, restart, save_contents, save_path, screen,
  start, win, winning_keys,
}

fn expect_set_aside(contents: [u8], name: Str) {
  write_file(save_path, contents)
  game = start()
  shown = screen(game)
  expect shown.contains("Level 1 of 12") and shown.contains("set aside as {name}.")
  expect not shown.contains("Not saved") and record_of(game) == ""
  expect not press(game, "a").contains("set aside")
  quit(game)
  expect read_file_bytes("{folder}/{name}") == copy contents
}

test "each damaged save is set aside under its own name" with scenarios {
  on_machine(() => {
    first = start()
    expect press(first, "{winning_keys()}\r").contains("Solved!")
    quit(first)
    half = copy save_contents()[..save_contents().size / 2]
    expect_set_aside(half, "damaged-1")

    var rng = random.new(0)
    expect_set_aside(rng.bytes(save_contents().size), "damaged-2")
    expect_set_aside([], "damaged-3")
    expect read_file_bytes("{folder}/damaged-1") == half
  })
}

test "a save that's damaged during a run is set aside too" with scenarios {
  on_machine(() => {
    game = start()
    write_file(save_path, "oops")
    expect press(game, "a").contains("set aside as damaged-1.")
    expect read_file_bytes("{folder}/damaged-1") == copy "oops".bytes
    expect screen(restart(game)).contains("Folds ◇")
  })
}

test "a save that's found damaged on quitting is set aside without a word" with scenarios {
  on_machine(() => {
    game = start("--level 4")
    folded = press(game, "a")
    damaged = concat([save_contents(), "x"])
    write_file(save_path, damaged)
    quit(game)
    expect printed(game) == ""
    expect read_file_bytes("{folder}/damaged-1") == damaged
    expect screen(start()) == folded and not folded.contains("save")
  })
}

test "a save that was set aside is played once it's mended and renamed" with scenarios {
  on_machine(() => {
    first = start()
    solved = win(first)
    quit(first)
    good = save_contents()
    expect_set_aside(concat([good, "x"]), "damaged-1")

    remove_file("{folder}/damaged-1")
    write_file(save_path, good)
    game = start()
    expect screen(game) == solved and record_of(game) == "Level 1 0 1, Total 0 1"
  })
}

test "a hint is shown together with the name of the save that it set aside" with scenarios {
  on_machine(() => {
    game = start("--level 12")
    write_file(save_path, concat([save_contents(), "x"]))
    shown = press(game, "h")
    expect shown.contains("Hint: press ")
    expect shown.contains(" on this line.") or shown.contains("Space to punch here.")
    expect shown.contains("set aside as damaged-1")
    expect shown.contains("Paper") and shown.contains("Target")
  })
}
