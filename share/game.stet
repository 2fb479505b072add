// The terms of the game, which both the server and the page use.

pub const cousin_count = 5

// A cousin's place in the order, from 0.
pub type Seat = Int where 0 <= it < cousin_count

pub const seats: List<Seat> = [0, 1, 2, 3, 4]

// The coat goes once round all the cousins in each winter.
pub type Winters = Int where 1 <= it <= 3, "Choose one, two or three winters."

// Turns count from 0, and go on counting through the winters.
pub type Turn = Int where 0 <= it < 3 * cousin_count

pub fn wearer_at(turn: Turn) -> Seat {
  claim result == turn % 5

  turn % cousin_count
}

// A cousin's share of inventions, which counts those from their turns.
pub const inventions_per_winter = 3

pub type Phase = gathering | wearing(Turn) | attic | voting | revealed

// How long someone waits before they may skip a turn, or close the attic or the vote. An onlooker
// is a host who doesn't wear the coat.
pub table Wait | length: Duration | label: Str {
  onlooker     | 1h               | "an hour"
  cousin       | 24h              | "24 hours"
}

pub table Cloth | label: Str | color: Literal {
  camel         | "Camel"    | "#c99b5f"
  moss          | "Moss"     | "#7d9162"
  slate         | "Slate"    | "#6f8aa6"
  brick         | "Brick"    | "#bf6a55"
  heather       | "Heather"  | "#9c83a6"
}
