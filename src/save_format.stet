// The bytes of a save.
import bytes
import crc
import ./game { Game, SavedGame }
import ./levels { Level }

// A checksum comes first, since a changed byte may still spell a game that the rules allow.
pub fn encode(game: Game) -> List<u8> {
  body = bytes.encode(game.saved())
  concat([crc.crc32(0, body).be_bytes(), body])
}

pub fn decode(contents: [u8], new_level: Level? = none) -> Game? {
  checksum = try contents.be32(0)
  if checksum != crc.crc32(0, contents[4..]) { return none }
  Game.resumed(try bytes.try_decode<SavedGame>(contents[4..]), new_level)
}
