// The round before the vote, in which everyone invents at once.
import calls
import server/backend { After, Tx, User }
import server/private_rows { Private }
import ../share/game { Seat, Turn, inventions_per_winter, seats }
import ./access
import ./coat { Coat }
import ./progress
import ./state { State }
import ./tale { CousinKey, Tale }
import ./telling { Telling, new_ticket, wrong_mark }

// The user's seat, if the coat is in the attic and they haven't finished there.
spec fn writers_seat(db: State, user: User, coat_id: Str) -> Seat? {
  coat = try db.coats.row(coat_id)
  seat = try coat.seat_of(user.id)
  if coat.phase is :attic and not coat.finished.has(seat) { seat } else { none }
}

spec fn may_invent(db: State, user: User, coat_id: Str, about: Turn) -> Bool {
  coat = db.coats.row(coat_id) else return false
  seat = writers_seat(db, user, coat_id) else return false
  db.invention_count(coat_id, seat) < 3 * coat.winters
    and db.marks.has((coat_id, about))
    and about % 5 != seat
    and db.tales.row((coat_id, about, seat)) is none
}

spec fn votes_once_all_finish(coat: Coat) -> Bool {
  coat.phase == if every seat: Seat { coat.finished.has(seat) } { :voting } else { :attic }
}

// The marks that the user may explain, and how many more inventions they can write.
pub data Share { marks: List<Turn> = [], left: Int = 0 }

export query my_share(user: User, db: State, coat_id: Text) -> Share {
  claim every about: Turn {
    (succeeds and result.marks.has(about)) == may_invent(db, user, coat_id, about)
  }

  claim if succeeds and result.marks.is_empty() { result.left == 0 }
  claim if succeeds
      and not result.marks.is_empty()
      and db.coats.row(coat_id) is some(saved)
      and saved.seat_of(user.id) is some(mine) {
    result.left == min(3 * saved.winters - db.invention_count(coat_id, mine), result.marks.size)
  }

  coat = access.own_coat(db, user, coat_id)
  seat = coat.seat_of(user.id) else return Share {}
  left = db.inventions_left(coat_id, coat.winters, seat)
  if coat.phase is not :attic or coat.finished.has(seat) or left <= 0 { return Share {} }
  Share { marks: db.unexplained_marks(coat_id, seat), left }
}

export mutation invent(_user: User, coat_id: Text, telling: Telling) -> After<Invention, ()> {
  claim if succeeds {
    result.value.coat_id == coat_id and result.value.telling == telling
  }

  // Its ticket is drawn as a turn's are, so that doesn't say where it was written.
  claim if succeeds {
    last new_ticket returned drawn and result.value.ticket == drawn
  }

  After(Invention { coat_id, telling, ticket: new_ticket() })
}

data Invention { coat_id: Text, telling: Telling, ticket: Text }

Invention is backend.Change {
  fn save(self, user: User, edit db: State, edit tx: Tx) {
    spec was = old db
    spec my_seat = writers_seat(was, user, @coat_id)
    claim succeeds == may_invent(was, user, @coat_id, @telling.about)

    // Every refusal comes from this check, which secrecy.stet has a proof about.
    claim if fails failure {
      failure is calls.CallError(sent)
        and check_invention(was, user, @coat_id, @telling.about) fails refusal
        and identical(sent, refusal)
    }

    // It saves one tale, as it was written.
    claim if succeeds and my_seat is some(mine) {
      key: CousinKey = (@coat_id, @telling.about, mine)
      db.saved_tale(key) == Tale { ticket: @ticket, text: @telling.text }
        and db.tales.differs_only_at(was.tales, key)
    }

    // They've finished if that was their last. Otherwise the coat shows no sign of it.
    claim if succeeds and my_seat is some(mine) and db.coats.row(@coat_id) is some(saved) {
      if db.inventions_left(@coat_id, saved.winters, mine) > 0 {
        identical(db.coats, was.coats)
      } else {
        saved.finished.has(mine) and votes_once_all_finish(saved)
      }
    }

    (coat, seat) = check_invention(db, user, @coat_id, @telling.about)
    invented = Tale { ticket: @ticket, text: @telling.text }
    db.tales.insert((@coat_id, @telling.about, seat), Private(user.id, invented))

    // The count goes up by just this one.
    spec marked = was.marked_turns(@coat_id)
    proof count_differs_at(
      marked,
      marked.find(@telling.about) else 0,
      about => about % 5 != seat and was.tales.row((@coat_id, about, seat)) is not none,
      about => about % 5 != seat and db.tales.row((@coat_id, about, seat)) is not none,
    )
    prove db.invention_count(@coat_id, seat) == was.invention_count(@coat_id, seat) + 1

    if db.inventions_left(@coat_id, coat.winters, seat) <= 0 {
      record_finish(edit db, edit tx, @coat_id, coat, seat)
    }
  }
}

// Returns the coat and the inventor's seat.
pub fn check_invention(db: State, user: User, coat_id: Str, about: Turn) -> (Coat, Seat) {
  (coat, seat) = access.coat_in_attic(db, user, coat_id)
  if db.invention_count(coat_id, seat) >= coat.winters * inventions_per_winter {
    fail calls.invalid("You've written your share of inventions.")
  }

  if not db.unexplained_marks(coat_id, seat).has(about) { fail wrong_mark() }

  (coat, seat)
}

// This is "That's all from me".
export mutation finish(user: User, edit db: State, edit tx: Tx, coat_id: Text) {
  spec my_seat = writers_seat(old db, user, coat_id)
  claim succeeds == (my_seat is not none)
  claim if my_seat is some(mine) {
    db.coats.row(coat_id) is some(saved)
      and saved.finished.has(mine)
      and votes_once_all_finish(saved)
  }

  (coat, seat) = access.coat_in_attic(db, user, coat_id)
  record_finish(edit db, edit tx, coat_id, coat, seat)
}

// The last to finish opens the vote.
fn record_finish(edit db: State, edit tx: Tx, coat_id: Str, coat: Coat, seat: Seat) {
  proved require coat.phase is :attic
  claim succeeds and identical(db.tales, old db.tales) and identical(db.marks, old db.marks)
  claim db.coats.row(coat_id) is some(saved)
    and saved.winters == coat.winters
    and saved.finished.has(seat)
    and votes_once_all_finish(saved)

  updated = Coat { ..coat, finished: coat.finished + [seat] }
  if seats.all(other => updated.finished.has(other)) {
    progress.move_on(edit db, edit tx, coat_id, updated)
  } else {
    db.coats.put(coat_id, updated)
  }
}
