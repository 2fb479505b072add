// What it takes to tell a tale, whether on a turn or in the attic.
import calls { CallError }
import codec
import ../share/game { Turn }
import ../share/marks { TaleText }

// A tale as its writer sends it or reads it back, about the mark that was left on the turn `about`.
pub data Telling { key about: Turn, text: TaleText }

pub fn new_ticket() -> Text {
  claim last Random.bytes returned drawn and drawn.size == 16 and result == codec.hex(drawn)

  codec.hex(Random.bytes(16))
}

// The refusal of an invention about a mark that isn't its writer's to explain.
pub fn wrong_mark() -> CallError {
  calls.invalid("Choose another cousin's mark, and one that you haven't explained yet.")
}
