// Where whole copies of the game keep the save. test/run.stet starts them from different folders.
import server/scenarios { main_host, read_file_bytes, write_file }
import ./machine { quit, screen, start }
import ./main
import ./old_saves { first_format_save, from_hex }

test "the save is under the home folder, unless XDG_STATE_HOME is a full path" with scenarios {
  value = each("", "/", "./", "../", "~/", " /") + each("", "state", "a/b/", ".state")
  setting = each("OTHER", "XDG_STATE_HOME") + "={value}"
  parent = if setting.starts_with("XDG_STATE_HOME=/") { value } else { "/home/me/.local/state" }
  scenarios.run(main.main, autostart: false, settings: ["HOME=/home/me", setting], () => {
    quit(start())
    files = main_host().edit_disk(disk => disk.files.keys())
    expect files == ["{parent.trim_suffix("/")}/fold-and-punch/save"]
  })
}

test "a save under a relative XDG_STATE_HOME is neither played nor changed" with scenarios {
  scenarios.run(
    main.main,
    autostart: false,
    settings: ["HOME=/home/me", "XDG_STATE_HOME=state"],
    () => {
      write_file("state/fold-and-punch/save", from_hex(first_format_save))
      game = start()
      expect screen(game).contains("Level 1 of 12")
      quit(game, "a")
      expect read_file_bytes("state/fold-and-punch/save") == from_hex(first_format_save)
    },
  )
}
