test "a save that's cut short, or has any byte changed, isn't played" {
  var game = Game.new(4, 0)
  game.act(:hint)
  contents = encode(game)
  expect decode(contents) is not none
  for at in 0..contents.size {
    var changed = copy contents
    changed[at] ^= 1
    expect decode(changed) is none and decode(contents[..at]) is none
  }
}
