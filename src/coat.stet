// What's saved about a coat. All of its people may see these.
import ../share/game { Cloth, Phase, Seat, Turn, Wait, Winters, cousin_count }

pub type CoatName = Text
  where not it.is_blank() and it.char_count() <= 60, "Name the coat, in up to 60 characters."

// Their accounts' ids, in the order that they wear the coat. Nobody is there twice.
pub type Cousins = List<Text> where Set.of(it).size == it.size

pub data Coat {
  name: CoatName,
  cloth: Cloth,
  winters: Winters,
  host_id: Text,
  invitation: Text,
  cousins: Cousins,
  phase: Phase = :gathering,
  phase_began: Moment,

  // Who closed the vote, unless it ended by itself. Older coats have none, and only their hosts
  // could close it.
  closer_id: Text? = none,

  // Whether the host chose a round in the attic before the vote. Older coats have none.
  has_attic: Bool = false,

  // Who has finished in the attic. Whether they stopped or had nothing left to write is a secret.
  finished: List<Seat> = [],
} where cousins.size == cousin_count or (cousins.size < cousin_count and phase is :gathering)

// This follows from the two `where`s above, so neither can be loosened unnoticed.
pub proof fn is_worn_by_five(coat: Coat) {
  claim coat.phase is :gathering or coat.cousins.size == 5
  claim coat.cousins.all_distinct(id => id)
}

// The cousins and the host, each once.
pub fn Coat.people(self) -> List<Text> {
  claim every id: Text { result.has(id) == (id == @host_id or @cousins.has(id)) }

  [@host_id] + @cousins.filter(id => id != @host_id)
}

pub fn Coat.includes(self, person_id: Str) -> Bool {
  @host_id == person_id or @cousins.has(person_id)
}

pub fn Coat.seat_of(self, person_id: Str) -> Seat? {
  claim every seat: Seat { (result == seat) == (@cousins.get(seat) == person_id) }

  Seat.of(try @cousins.find(person_id))
}

pub fn Coat.is_past(self, turn: Turn) -> Bool {
  match @phase {
    :gathering => false
    :wearing(current) => current > turn
    :attic | :voting | :revealed => true
  }
}

pub fn Coat.is_overdue(self, now: Moment, wait: Wait) -> Bool {
  @phase is :wearing(_) | :attic | :voting and now - @phase_began >= wait.length
}

pub fn Coat.without(self, cousin_id: Str) -> Coat {
  Coat { ..self, cousins: @cousins.filter(id => id != cousin_id) }
}

// The coat as it is one step later.
pub fn Coat.moved_on(self, now: Moment, has_marks: Bool) -> Coat {
  phase: Phase = match @phase {
    :gathering => :wearing(0)
    :wearing(turn) if turn + 1 < @winters * cousin_count => :wearing(turn + 1)
    :wearing(_) if @has_attic and has_marks => :attic
    :wearing(_) | :attic => :voting
    :voting | :revealed => :revealed
  }

  Coat { ..self, phase, phase_began: now }
}
