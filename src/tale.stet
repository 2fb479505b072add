// What's saved about a coat in secret, and the keys that it's saved under, which any query can
// read.
import ../share/game { Seat, Turn }
import ../share/marks { TaleText }

// The coat's id, and the turn that left the mark.
pub type MarkKey = (Text, Turn)

// A mark's key, and then the seat of a cousin who has something to say about it.
pub type CousinKey = (Text, Turn, Seat)

// A mark's true story is the tale by the cousin who left it, and the rest are inventions. `ticket`
// is random, so it names a tale and gives it a place in the shuffle without giving anything away.
pub data Tale { ticket: Text, text: TaleText }

// `teller` wrote the tale that the voter believes.
pub data Vote { teller: Seat }
