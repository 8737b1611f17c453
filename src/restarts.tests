// Runs whole copies of the game on a simulated machine, to see what's kept between them.
import codec
import random
import unix
import server/scenarios {
  HostProcess, main_host, read_file_bytes, remove_file, set_disk_fault, start_command, wait,
  write_file,
}
import ./machine {
  folder, follow_hint, on_machine, press, quit, record_of, restart, save_contents, save_path,
  screen, start, time_to_save, printed, win, winning_keys,
}
import ./main
import ./player { keys_for_seed_1, left }

test "a restart carries on with the same paper and tool, and undo goes on working" with scenarios {
  on_machine(() => {
    first = start("--level 4")
    flat = screen(first)
    folded = press(first, "a")
    before = press(first, "  {left}")
    expect before.contains("Level 4 of 12    Folds ◆ ◇    Punches ● ● ○")

    game = restart(first)
    expect screen(game) == before and not before.contains("Not saved")
    expect press(game, "u\t").contains("Folds ◆ ◇    Punches ● ● ●")
    expect press(game, "u") == flat and flat != folded
    expect press(game, "u").contains("There's nothing to undo.")
  })
}

test "a win stays unaided after a later hint and a restart" with scenarios {
  on_machine(() => {
    first = start()
    expect press(first, "{winning_keys()}\r").contains("Solved!")
    expect record_of(first) == "Level 1 1 0, Total 1 0"
    solved = press(first, "uh\r")

    game = restart(first)
    expect screen(game) == solved and solved.contains("Counts as unaided.")
    expect record_of(game) == "Level 1 1 0, Total 1 0"
    expect press(game, "n").contains("Level 2 of 12")
  })
}

test "the same puzzle comes next after a restart, and its hint is remembered" with scenarios {
  on_machine(() => {
    first = start()
    dealt = press(first, "]")
    game = restart(first, "hu")
    expect screen(game).contains("Level 1 of 12")
    expect press(game, "]") == dealt
    expect press(game, "{winning_keys()}\r", 2s).contains("Counts as with hints.")
    expect record_of(game) == "Level 2 0 1, Total 0 1"
  })
}

test "a kill loses no move, and an opening finishes after a restart" with scenarios {
  on_machine(() => {
    first = start("--level 12")
    for _ in 0..8 { _ = follow_hint(first) }
    before = press(first, "")
    first.signal(:kill)
    second = start()
    expect screen(second) == before and before.contains("Folds ◇ ◇ ◇ ◇    Punches ○ ○ ○ ○")

    third = restart(second, "\r")
    expect screen(third).contains("Opening the paper")
    expect press(third, "", 3s).contains("Counts as with hints.")
    expect record_of(third) == "Level 12 0 1, Total 0 1"
    expect record_of(restart(third)) == "Level 12 0 1, Total 0 1"
  })
}

test "a kill or a hangup loses no hint, start over, undo, change of puzzle or win" with scenarios {
  on_machine(() => {
    var game = start()
    signal = each(unix.SignalKind.kill, unix.SignalKind.hup)
    for keys in ["{winning_keys()}\r", "n", "h", "a", "c", "u", "u", "]"] {
      before = press(game, keys)
      game.signal(signal)
      expect game.wait_for_exit(5s) is not none
      game = start()
      expect screen(game) == before
    }

    // A win that's counted as its flap lands is saved then, so leaving it at startup keeps it.
    expect press(game, "{winning_keys()}\r").contains("Solved!")
    game.signal(signal)
    expect game.wait_for_exit(5s) is not none
    expect record_of(start("--level 9")) == "Level 1 1 0, Level 3 1 0, Total 2 0"
  })
}

test "undo takes back a start over after a restart, or after leaving the puzzle" with scenarios {
  on_machine(() => {
    first = start("--level 4")
    flat = screen(first)
    begun = press(first, "a  {left}")
    expect press(first, "c") == flat
    quit(first)

    game = start(each("", "--level 9"))
    if game.words().has("9") { _ = press(game, "u") }
    expect screen(game) == flat and press(game, "u") == begun
  })
}

test "a restart after quitting from the record shows the game, with its hint" with scenarios {
  on_machine(() => {
    first = start()
    hinted = press(first, "h")
    expect press(first, "r").contains("Your record")
    quit(first)
    expect printed(first) == ""
    expect screen(start()) == hinted and hinted.contains("Hint: ")
  })
}

test "a hangup keeps the tool's place" with scenarios {
  on_machine(() => {
    first = start()
    before = press(first, "\t{left}")
    first.signal(:hup)
    expect first.wait_for_exit(5s) is not none
    expect screen(start()) == before
  })
}

test "--seed leaves the save alone, and --level leaves the saved puzzle for a new one"
    with scenarios {
  on_machine(() => {
    first = start("--level 4")
    folded = press(first, "a")
    quit(first)
    saved = read_file_bytes(save_path)

    practice = start("--level 1 --seed 1")
    expect screen(practice).contains("Not saved")
    solved = press(practice, "{keys_for_seed_1}\r")
    expect solved.contains("4 matching")
      and solved.contains("Solved!")
      and solved.contains("Not saved")
    expect record_of(practice) == "Level 1 1 0, Total 1 0"
    expect press(practice, "r").contains("Not saved")
    quit(practice)
    expect read_file_bytes(save_path) == saved

    game = start("--level 9")
    expect screen(game).contains("Level 9 of 12    Folds ◆ ◆ ◆    Punches ● ● ●")
    expect record_of(game) == "" and press(game, "u") == folded
  })
}

test "undo reaches the last 50 puzzles after a restart" with scenarios {
  on_machine(() => {
    first = start()
    var screens: List<Text> = [screen(first)]
    for _ in 0..60 { screens.push(press(first, "n", time_to_save)) }

    game = restart(first)
    for back in 1..=50 { expect press(game, "u", time_to_save) == screens[60 - back] }
  })
}

test "the save is under the home folder, unless XDG_STATE_HOME is a full path" with scenarios {
  value = each("", "/", "./", "../", "~/", " /") + each("", "state", "a/b/", ".state")
  setting = each("OTHER", "XDG_STATE_HOME") + "={value}"
  parent = if setting.starts_with("XDG_STATE_HOME=/") { value } else { "/home/me/.local/state" }
  scenarios.run(main.main, autostart: false, settings: ["HOME=/home/me", setting], () => {
    quit(start())
    files = main_host().edit_disk(disk => disk.files.keys())
    expect files == ["{parent.trim_suffix("/")}/fold-and-punch/save"]
  })
}

test "a save under a relative XDG_STATE_HOME is neither played nor changed" with scenarios {
  scenarios.run(
    main.main,
    autostart: false,
    settings: ["HOME=/home/me", "XDG_STATE_HOME=state"],
    () => {
      write_file("state/fold-and-punch/save", from_hex(first_format_save))
      game = start()
      expect screen(game).contains("Level 1 of 12")
      quit(game, "a")
      expect read_file_bytes("state/fold-and-punch/save") == from_hex(first_format_save)
    },
  )
}

// The game wrote this before a puzzle could be started over. It left level 1 after a fold and a
// punch, and made one of each at level 2, after a hint.
const first_format_save = """
  d355a0a684bf62c47f80989aa6873407a20d7712684e8b5ab25f447c62c158bd82fc01a67503c03afec11cfc828badf8
  b20103641f3b1f65e2ccdcaed61fa1d8328624cab56f1f2aa1c64c5f886ab41fe2d623df4347e9d3c0900964c158bd82
  fc01a67503c03afec158bd82fc01a67503c06348c11cfc828badf8b20002c11cfc828badf8b20001a202503bad42c1c4
  abc08bad828badf8b20303c01cfc828badf8b2010382503bad42c01cfc828badf8b20003020062820033447ca8028bad
  f8b20001050100020502000305030004050402c04127a1073407a20d7712684e8b5ab25f447c62c158bd82fc01a67503
  c03afec11cfc828badf8b20102641ff57017044ddab27d1fef507f64cf74fa981fbd48c9c13521806f1fa02e89711865
  30e9c0900963c158bd82fc01a67503c03afec11cfc828badf8b20103c11cfc828badf8b20102a202503bad42c1c4abc0
  8bad828badf8b20302c01cfc828badf8b2010282503bad42c01cfc828badf8b2010201
  """

fn from_hex(lines: Str) -> List<u8> {
  codec.from_hex(lines.replace("\n", "")) else panic("it isn't hex")
}

test "a save in the first format carries on" with scenarios {
  on_machine(() => {
    write_file(save_path, from_hex(first_format_save))
    game = start()
    expect screen(game).contains("Level 2 of 12    Folds ◆ ◇    Punches ● ○")
    expect not screen(game).contains("Not saved")
    expect press(game, "uuu").contains("Level 1 of 12    Folds ◇    Punches ● ○")
    _ = press(game, "]")
    expect press(game, "{winning_keys()}\r", 2s).contains("Counts as with hints.")
  })
}

// The game wrote this once a puzzle could be started over. It started over at level 1, and won with
// hints. At level 2 it started over from the marks, made a fold and asked for a hint.
const second_format_save = """
  5bb1517184bf62c47f80989aa6883407a20d84117712684e8b5ab25f447c61c158bd82fc01a67503c03afe641f2299c6
  915ab79ee71ff8a0039a8553b87b1fa205f412b5ceb09a1ff653b6c0a4bf9b70a104340777128b5ab25f63c158bd82fc
  01a67503c03afec158bd82fc01a67503c06348c11cfc828badf8b20101c09717a302503bad42c1c4abc08bad828badf8
  b20303c1c4abc0f8b2828badf8b20103c01cfc828badf8b2010182503bad42c01cfc828badf8b20101c0900964c158bd
  82fc01a67503c03afec158bd82fc01a67503c06348c11cfc828badf8b20201c11cfc828badf8b20000a102503bad42c1
  c4abc08bad828badf8b2030382503bad42c1c4abc0f8b2828badf8b20103020164820033447ca4028badf8b202000300
  0003050301c16d99c0bd05820033447ca8028badf8b20000050002010301020403040005050502c04127a1083407a20d
  84117712684e8b5ab25f447c63c158bd82fc01a67503c03afec11cfc828badf8b20200c11cfc828badf8b20003641f94
  b6f95b8107a5fb1f213b3c72eb39b5b91ff7dfbe63dec2c1861ffabc2ced2c109c1fa104340777128b5ab25f62c158bd
  82fc01a67502c06348c11cfc828badf8b20301c09009a202503bad42c1c4abc0f8b2828badf8b20302c01cfc828badf8
  b2030182503bad42c01cfc828badf8b20301c0971763c158bd82fc01a67503c03afec11cfc828badf8b20003c11cfc82
  8badf8b20200a302503bad42c1c4abc08bad828badf8b20302c01cfc828badf8b20200c01cfc828badf8b2000382503b
  ad42c01cfc828badf8b2000301
  """

test "a save in the second format carries on" with scenarios {
  on_machine(() => {
    write_file(save_path, from_hex(second_format_save))
    game = start()
    expect screen(game).contains("Level 2 of 12    Folds ◆ ◇    Punches ● ●")
    expect screen(game).contains("Hint: press w") and not screen(game).contains("Not saved")
    expect record_of(game) == "Level 1 0 1, Total 0 1"
    expect press(game, "uu").contains("✓ 0 matching   ✗ 4 extra   ? 8 missing")
    expect press(game, "uuuuu").contains("Counts as with hints.")
    expect press(game, "uuuuu").contains("Level 1 of 12    Folds ◇    Punches ● ○")
  })
}

fn expect_set_aside(contents: [u8], name: Str) {
  write_file(save_path, contents)
  game = start()
  shown = screen(game)
  expect shown.contains("Level 1 of 12") and shown.contains("set aside as {name}.")
  expect not shown.contains("Not saved") and record_of(game) == ""
  expect not press(game, "a").contains("set aside")
  quit(game)
  expect read_file_bytes("{folder}/{name}") == copy contents
}

test "each damaged save is set aside under its own name" with scenarios {
  on_machine(() => {
    first = start()
    expect press(first, "{winning_keys()}\r").contains("Solved!")
    quit(first)
    half = copy save_contents()[..save_contents().size / 2]
    expect_set_aside(half, "damaged-1")

    var rng = random.new(0)
    expect_set_aside(rng.bytes(save_contents().size), "damaged-2")
    expect_set_aside([], "damaged-3")
    expect read_file_bytes("{folder}/damaged-1") == half
  })
}

test "a save that's damaged during a run is set aside too" with scenarios {
  on_machine(() => {
    game = start()
    write_file(save_path, "oops")
    expect press(game, "a").contains("set aside as damaged-1.")
    expect read_file_bytes("{folder}/damaged-1") == copy "oops".bytes
    expect screen(restart(game)).contains("Folds ◇")
  })
}

test "a save that's found damaged on quitting is set aside without a word" with scenarios {
  on_machine(() => {
    game = start("--level 4")
    folded = press(game, "a")
    damaged = concat([save_contents(), "x"])
    write_file(save_path, damaged)
    quit(game)
    expect printed(game) == ""
    expect read_file_bytes("{folder}/damaged-1") == damaged
    expect screen(start()) == folded and not folded.contains("save")
  })
}

test "a save that was set aside is played once it's mended and renamed" with scenarios {
  on_machine(() => {
    first = start()
    solved = win(first)
    quit(first)
    good = save_contents()
    expect_set_aside(concat([good, "x"]), "damaged-1")

    remove_file("{folder}/damaged-1")
    write_file(save_path, good)
    game = start()
    expect screen(game) == solved and record_of(game) == "Level 1 0 1, Total 0 1"
  })
}

test "a hint is shown together with the name of the save that it set aside" with scenarios {
  on_machine(() => {
    game = start("--level 12")
    write_file(save_path, concat([save_contents(), "x"]))
    shown = press(game, "h")
    expect shown.contains("Hint: press ")
    expect shown.contains(" on this line.") or shown.contains("Space to punch here.")
    expect shown.contains("set aside as damaged-1")
    expect shown.contains("Paper") and shown.contains("Target")
  })
}

test "a save that can't be read is left alone for the whole run" with scenarios {
  on_machine(() => {
    quit(start("--level 4"))
    saved = save_contents()
    main_host().edit_disk(disk => disk.denied = [save_path])
    game = start()
    expect screen(game).contains("Level 1 of 12") and screen(game).contains("can't be read")

    main_host().edit_disk(disk => disk.denied = [])
    expect press(game, "a").contains("Not saved")
    quit(game)
    expect save_contents() == saved
  })
}

test "play goes on while the disk fails, and the next move or quitting tries again" with scenarios {
  on_machine(() => {
    game = start("--level 4")
    saved = save_contents()
    set_disk_fault(each(scenarios.DiskFault.full, scenarios.DiskFault.error))
    failed = press(game, "a")
    expect failed.contains("Not saved") and failed.contains("Folds ◆ ◇")
    expect press(game, left).contains("Not saved") and save_contents() == saved

    set_disk_fault(:ok)
    if each(true, false) {
      expect not press(game, "h").contains("Not saved")
      game.signal(:kill)
    } else {
      quit(game)
    }

    expect screen(start()).contains("Folds ◆ ◇")
  })
}

test "a write that fails after it has replaced the save is tried again" with scenarios {
  on_machine(() => {
    game = start()
    saved = save_contents()
    set_disk_fault(:error_after(1))
    expect press(game, "a").contains("Not saved") and save_contents() != saved
    set_disk_fault(:ok)
    expect not press(game, " ").contains("Not saved")
  })
}

test "the game can be won if the state folder is a plain file, and is saved once it's gone"
    with scenarios {
  on_machine(() => {
    write_file("/state", "plain")
    game = start()
    expect screen(game).contains("Not saved")
    for _ in 0..3 { expect follow_hint(game).contains("Not saved") }

    solved = press(game, "\r")
    expect solved.contains("Solved!") and solved.contains("Not saved")
    if each(true, false) { return quit(game) }

    remove_file("/state")
    expect not press(game, "n").contains("Not saved")
    expect record_of(restart(game)) == "Level 1 0 1, Total 0 1"
  })
}

test "a save that's out of reach for a while is written again once it's back" with scenarios {
  on_machine(() => {
    game = start()
    saved = save_contents()
    remove_file(save_path)
    set_disk_fault(:full)
    expect press(game, "ahu").contains("Not saved")

    set_disk_fault(:ok)
    write_file(save_path, saved)
    expect not press(game, "a").contains("Not saved")
  })
}

test "a save that turns up during a run isn't written over" with scenarios {
  on_machine(() => {
    quit(start("--level 4"))
    saved = save_contents()
    remove_file(save_path)
    game = start()
    write_file(save_path, saved)
    expect press(game, "a").contains("Not saved")
    quit(game)
    expect save_contents() == saved
  })
}

test "a kill or a power cut at any moment of a save leaves the old game or the new" with scenarios {
  on_machine(() => {
    game = start("--level 4")
    game.type_text("a")
    wait(2ms * each(0..20))
    was_shown = screen(game).contains("Folds ◆ ◇")
    if each(true, false) {
      game.signal(:kill)
    } else {
      main_host().power_loss()
      main_host().start()
    }

    shown = screen(start())
    expect shown.contains("Level 4 of 12") and not shown.contains("Not saved")
    if was_shown { expect shown.contains("Folds ◆ ◇") }
  })
}

test "a second copy begins from the save, and never writes it" with scenarios {
  on_machine(() => {
    first = start()
    folded = press(first, "a")
    second = start(each("", "--level 3"))
    if second.words().has("3") { _ = press(second, "u") }
    expect screen(second).contains("Not saved")
      and screen(second).lines()[..23] == folded.lines()[..23]
    expect press(second, "]").contains("Level 2 of 12")

    quit(first)
    expect press(second, "a").contains("Not saved")
    expect screen(restart(second)) == folded and not folded.contains("Not saved")
  })
}

test "a hint in a second copy isn't known to any other run" with scenarios {
  on_machine(() => {
    first = start()
    second = start()
    expect press(second, "h").contains("Hint: ")
    quit(second)
    game = restart(first)
    expect press(game, "{winning_keys()}\r").contains("Counts as unaided.")
  })
}

test "a second copy doesn't set a damaged save aside" with scenarios {
  on_machine(() => {
    _ = start()
    write_file(save_path, "oops")
    second = start()
    expect screen(second).contains("damaged, so it's left alone")
      and screen(second).contains("Not saved")
    quit(second, "a")
    expect save_contents() == "oops".bytes
  })
}

test "of copies that start and play at once, just one is saved" with scenarios {
  on_machine(() => {
    copies = [2, 4, 6].map(level => start_command("--level {level}", has_terminal: true))
    wait(1s)
    for game in copies { game.type_text("ah") }
    wait(1s)
    saved = copies.map(game => screen(game)).filter(shown => not shown.contains("Not saved"))
    for game in copies { game.type_text("q") }
    for game in copies { expect game.wait_for_exit(5s) == 0 }
    expect saved == [screen(start())]
  })
}

test "practice doesn't keep another copy from saving" with scenarios {
  on_machine(() => {
    _ = start("--seed 1")
    expect not screen(start()).contains("Not saved")
  })
}
