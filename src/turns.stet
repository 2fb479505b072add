// Wearing the coat: explaining an earlier mark, leaving a new one, and rereading one's own tales.
import calls
import server/backend { After, Tx, User }
import server/private_rows { Private }
import ../share/game { Turn, wearer_at }
import ../share/marks { Mark, TaleText }
import ./access
import ./coat { Coat }
import ./progress
import ./state { State }
import ./tale { Tale }
import ./telling { Telling, new_ticket, wrong_mark }

// `turn` keeps a form from one winter from being taken for the next one's.
pub data Wearing { turn: Turn, invention: Telling?, mark: Mark, story: TaleText }

// The user's own tales, including those from the attic.
export query my_tales(user: User, db: State, coat_id: Text) -> List<Telling> {
  seat = access.own_coat(db, user, coat_id).seat_of(user.id) else return []
  by_mark =
    db.marked_turns(coat_id).map(about => (about, access.tale(db, user, (coat_id, about, seat))))
  by_mark.filter_map(((about, told)) => told.map(tale => Telling { about, text: tale.text }))
}

// allow(mass-assignment): The wearer chooses every part of their mark.
export mutation wear(_user: User, coat_id: Text, wearing: Wearing) -> After<TakenTurn, ()> {
  claim if succeeds {
    result.value.coat_id == coat_id and result.value.wearing == wearing
  }

  // The two tickets are drawn separately, and in the same way, so neither says which tale is true.
  claim if succeeds {
    TakenTurn { story_ticket, invention_ticket, .. } = result.value
    new_ticket.calls.size == 2
      and new_ticket.calls[0].result == story_ticket
      and new_ticket.calls[1].result == invention_ticket
  }

  After(TakenTurn { coat_id, wearing, story_ticket: new_ticket(), invention_ticket: new_ticket() })
}

data TakenTurn { coat_id: Text, wearing: Wearing, story_ticket: Text, invention_ticket: Text }

TakenTurn is backend.Change {
  fn save(self, user: User, edit db: State, edit tx: Tx) {
    claim succeeds == is_allowed(old db, user, @coat_id, @wearing)

    // Every refusal comes from this check, which secrecy.stet has a proof about.
    claim if fails failure {
      failure is calls.CallError(sent)
        and check_turn(old db, user, @coat_id, @wearing) fails refusal
        and identical(sent, refusal)
    }

    // Each tale is saved as it was written, with its own ticket.
    claim if succeeds {
      Wearing { turn, invention, mark, story } = @wearing
      db.marks.row((@coat_id, turn)) == mark
        and db.saved_tale((@coat_id, turn, turn % 5)) == Tale { ticket: @story_ticket, text: story }
        and if invention is some(told) {
          db.saved_tale((@coat_id, told.about, turn % 5))
            == Tale { ticket: @invention_ticket, text: told.text }
        }
    }

    Wearing { turn, invention, mark, story } = @wearing
    coat = check_turn(db, user, @coat_id, @wearing)
    seat = wearer_at(turn)
    if invention is some(told) {
      invented = Tale { ticket: @invention_ticket, text: told.text }
      db.tales.insert((@coat_id, told.about, seat), Private(user.id, invented))
    }

    truth = Tale { ticket: @story_ticket, text: story }
    db.tales.insert((@coat_id, turn, seat), Private(user.id, truth))
    db.marks.insert((@coat_id, turn), mark)
    progress.move_on(edit db, edit tx, @coat_id, coat)
  }
}

spec fn is_allowed(db: State, user: User, coat_id: Text, wearing: Wearing) -> Bool {
  Wearing { turn, invention, mark, .. } = wearing
  coat = db.coats.row(coat_id) else return false
  has_due_invention = match invention {
    some(told) => db.may_explain(coat_id, turn, told.about)
    none => every about in 0..turn { not db.may_explain(coat_id, turn, about) }
  }

  coat.phase == :wearing(turn)
    and coat.cousins.get(turn % 5) == user.id
    and has_due_invention
    and every other: Turn { db.marks.row((coat_id, other))?.spot != mark.spot }
}

pub fn check_turn(db: State, user: User, coat_id: Str, wearing: Wearing) -> Coat {
  coat = access.coat_to_wear(db, user, coat_id, wearing.turn)
  check_owed_invention(db, coat_id, wearing.turn, wearing.invention)
  if db.marks.find(it => it.spot, (coat_id, Text(wearing.mark.spot.name))) is not none {
    fail calls.invalid("There's a mark there already. Choose another place.")
  }

  coat
}

// A wearer explains one mark if they may explain any, and otherwise none.
fn check_owed_invention(db: State, coat_id: Str, turn: Turn, invention: Telling?) {
  match invention {
    some(told) if not db.may_explain(coat_id, turn, told.about) => fail wrong_mark()
    none if db.owes_invention(coat_id, turn) =>
      fail calls.invalid("Explain one of the earlier marks first.")
    else => {}
  }
}
