// The round before the vote, in which everyone invents at once.
import calls
import server/backend { After, Tx, User }
import server/private_rows { Private }
import ../share/game { Seat, Turn, inventions_per_winter, seats }
import ./access
import ./coat { Coat }
import ./progress
import ./state { State }
import ./tale { Tale }
import ./turns { Telling }

// The marks that the user may explain, and how many more inventions they can write.
pub data Share { marks: List<Turn> = [], left: Int = 0 }

export query my_share(user: User, db: State, coat_id: Text) -> Share {
  coat = access.own_coat(db, user, coat_id)
  seat = coat.seat_of(user.id) else return Share {}
  if coat.phase is not :attic or coat.finished.has(seat) { return Share {} }
  Share {
    marks: db.unexplained_marks(coat_id, seat),
    left: db.inventions_left(coat_id, coat.winters, seat),
  }
}

export mutation invent(_user: User, coat_id: Text, telling: Telling) -> After<Invention, ()> {
  After(Invention { coat_id, telling, ticket: turns.new_ticket() })
}

data Invention { coat_id: Text, telling: Telling, ticket: Text }

Invention is backend.Change {
  fn save(self, user: User, edit db: State, edit tx: Tx) {
    (coat, seat) = check_invention(db, user, @coat_id, @telling.about)
    invented = Tale { ticket: @ticket, text: @telling.text }
    db.tales.insert((@coat_id, @telling.about, seat), Private(user.id, invented))
    if db.inventions_left(@coat_id, coat.winters, seat) <= 0 {
      record_finish(edit db, edit tx, @coat_id, coat, seat)
    }
  }
}

// Returns the coat and the inventor's seat.
pub fn check_invention(db: State, user: User, coat_id: Str, about: Turn) -> (Coat, Seat) {
  (coat, seat) = access.coat_in_attic(db, user, coat_id)
  if db.invention_count(coat_id, seat) >= coat.winters * inventions_per_winter {
    fail calls.invalid("You've written your share of inventions.")
  }

  if not db.unexplained_marks(coat_id, seat).has(about) {
    fail calls.invalid("Choose another cousin's mark, and one that you haven't explained yet.")
  }

  (coat, seat)
}

// This is "That's all from me".
export mutation finish(user: User, edit db: State, edit tx: Tx, coat_id: Text) {
  (coat, seat) = access.coat_in_attic(db, user, coat_id)
  record_finish(edit db, edit tx, coat_id, coat, seat)
}

// The last to finish opens the vote.
fn record_finish(edit db: State, edit tx: Tx, coat_id: Str, coat: Coat, seat: Seat) {
  updated = Coat { ..coat, finished: coat.finished + [seat] }
  if seats.all(other => updated.finished.has(other)) {
    progress.move_on(edit db, edit tx, coat_id, updated)
  } else {
    db.coats.put(coat_id, updated)
  }
}
