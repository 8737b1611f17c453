// Saves that earlier builds wrote, which have to carry on.
import codec
import server/scenarios { write_file }
import ./machine { on_machine, press, record_of, save_path, screen, start, winning_keys }

pub fn from_hex(lines: Str) -> List<u8> {
  codec.from_hex(lines.replace("\n", "")) else panic("it isn't hex")
}

// The game wrote this before a puzzle could be started over. It left level 1 after a fold and a
// punch, and made one of each at level 2, after a hint.
pub const first_format_save = """
  d355a0a684bf62c47f80989aa6873407a20d7712684e8b5ab25f447c62c158bd82fc01a67503c03afec11cfc828badf8
  b20103641f3b1f65e2ccdcaed61fa1d8328624cab56f1f2aa1c64c5f886ab41fe2d623df4347e9d3c0900964c158bd82
  fc01a67503c03afec158bd82fc01a67503c06348c11cfc828badf8b20002c11cfc828badf8b20001a202503bad42c1c4
  abc08bad828badf8b20303c01cfc828badf8b2010382503bad42c01cfc828badf8b20003020062820033447ca8028bad
  f8b20001050100020502000305030004050402c04127a1073407a20d7712684e8b5ab25f447c62c158bd82fc01a67503
  c03afec11cfc828badf8b20102641ff57017044ddab27d1fef507f64cf74fa981fbd48c9c13521806f1fa02e89711865
  30e9c0900963c158bd82fc01a67503c03afec11cfc828badf8b20103c11cfc828badf8b20102a202503bad42c1c4abc0
  8bad828badf8b20302c01cfc828badf8b2010282503bad42c01cfc828badf8b2010201
  """

test "a save in the first format carries on" with scenarios {
  on_machine(() => {
    write_file(save_path, from_hex(first_format_save))
    game = start()
    expect screen(game).contains("Level 2 of 12    Folds ◆ ◇    Punches ● ○")
    expect not screen(game).contains("Not saved")
    expect press(game, "uuu").contains("Level 1 of 12    Folds ◇    Punches ● ○")
    _ = press(game, "]")
    expect press(game, "{winning_keys()}\r", 2s).contains("Counts as with hints.")
  })
}

// The game wrote this once a puzzle could be started over. It started over at level 1, and won with
// hints. At level 2 it started over from the marks, made a fold and asked for a hint.
const second_format_save = """
  5bb1517184bf62c47f80989aa6883407a20d84117712684e8b5ab25f447c61c158bd82fc01a67503c03afe641f2299c6
  915ab79ee71ff8a0039a8553b87b1fa205f412b5ceb09a1ff653b6c0a4bf9b70a104340777128b5ab25f63c158bd82fc
  01a67503c03afec158bd82fc01a67503c06348c11cfc828badf8b20101c09717a302503bad42c1c4abc08bad828badf8
  b20303c1c4abc0f8b2828badf8b20103c01cfc828badf8b2010182503bad42c01cfc828badf8b20101c0900964c158bd
  82fc01a67503c03afec158bd82fc01a67503c06348c11cfc828badf8b20201c11cfc828badf8b20000a102503bad42c1
  c4abc08bad828badf8b2030382503bad42c1c4abc0f8b2828badf8b20103020164820033447ca4028badf8b202000300
  0003050301c16d99c0bd05820033447ca8028badf8b20000050002010301020403040005050502c04127a1083407a20d
  84117712684e8b5ab25f447c63c158bd82fc01a67503c03afec11cfc828badf8b20200c11cfc828badf8b20003641f94
  b6f95b8107a5fb1f213b3c72eb39b5b91ff7dfbe63dec2c1861ffabc2ced2c109c1fa104340777128b5ab25f62c158bd
  82fc01a67502c06348c11cfc828badf8b20301c09009a202503bad42c1c4abc0f8b2828badf8b20302c01cfc828badf8
  b2030182503bad42c01cfc828badf8b20301c0971763c158bd82fc01a67503c03afec11cfc828badf8b20003c11cfc82
  8badf8b20200a302503bad42c1c4abc08bad828badf8b20302c01cfc828badf8b20200c01cfc828badf8b2000382503b
  ad42c01cfc828badf8b2000301
  """

test "a save in the second format carries on" with scenarios {
  on_machine(() => {
    write_file(save_path, from_hex(second_format_save))
    game = start()
    expect screen(game).contains("Level 2 of 12    Folds ◆ ◇    Punches ● ●")
    expect screen(game).contains("Hint: press w") and not screen(game).contains("Not saved")
    expect record_of(game) == "Level 1 0 1, Total 0 1"
    expect press(game, "uu").contains("✓ 0 matching   ✗ 4 extra   ? 8 missing")
    expect press(game, "uuuuu").contains("Counts as with hints.")
    expect press(game, "uuuuu").contains("Level 1 of 12    Folds ◇    Punches ● ○")
  })
}
