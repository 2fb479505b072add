// Who may see and do what. Queries and mutations get their coat from these functions, and don't
// test the user themselves.
import calls
import server/backend { User }
import server/private_rows
import ../share/game { Seat, Turn, Wait, wearer_at }
import ./coat { Coat }
import ./state { State }
import ./tale { CousinKey, Tale, Vote }

pub spec fn hosts_or_wears(user: User, coat: Coat) -> Bool {
  coat.host_id == user.id or coat.cousins.has(user.id)
}

// The coats that the user hosts or wears, with their ids, newest first.
pub fn own_coats(db: State, user: User) -> List<(Text, Coat)> {
  claim every found in result {
    db.coats.row(found.0) == found.1 and hosts_or_wears(user, found.1)
  }

  claim every id: Text {
    if db.coats.row(id) is some(saved) and hosts_or_wears(user, saved) {
      any found in result { found.0 == id }
    }
  }

  db.coats.all_with_key(it => it.person, user.id).reversed().to_list()
}

// Anyone can create an account, so one mustn't be able to fill the server. This is enough for a
// game every week for nine years.
const rack_size = 500

pub fn check_room_on_rack(db: State, user: User) {
  claim succeeds == (db.coats.count_by(it => it.person, user.id) < 500)

  if db.coats.count_by(it => it.person, user.id) >= rack_size {
    fail calls.invalid("Your rack is full. It holds {rack_size} coats.")
  }
}

// Only a coat's host and its cousins get it. Nobody else can tell that it exists.
pub fn own_coat(db: State, user: User, coat_id: Str) -> Coat {
  claim succeeds == (db.coats.row(coat_id) is some(saved) and hosts_or_wears(user, saved))
  claim if succeeds { db.coats.row(coat_id) == result }

  if db.coats.get(coat_id) is some(coat) and coat.includes(user.id) { return coat }
  fail calls.not_found("That coat isn't one of yours.")
}

// An invitation lets a stranger in until the coat is handed over.
pub fn invited_coat(db: State, user: User, code: Str) -> (Text, Coat) {
  claim if succeeds {
    db.coats.row(result.0) == result.1 and result.1.invitation == code
  }

  claim if succeeds {
    result.1.phase is :gathering or hosts_or_wears(user, result.1)
  }

  if db.coats.find(it => it.invitation, code) is some((coat_id, coat))
      and (coat.phase is :gathering or coat.includes(user.id)) {
    return (coat_id, coat)
  }

  fail calls.not_found("That invitation isn't open. Ask whoever sent it for a new one.")
}

pub fn is_host(user: User, coat: Coat) -> Bool { coat.host_id == user.id }

pub fn coat_to_arrange(db: State, user: User, coat_id: Str) -> Coat {
  coat = own_coat(db, user, coat_id)
  if not is_host(user, coat) { fail calls.forbidden("Only the host can do that.") }
  still_gathering(coat)
}

pub fn coat_to_leave(db: State, user: User, coat_id: Str) -> Coat {
  still_gathering(own_coat(db, user, coat_id))
}

fn still_gathering(take coat: Coat) -> Coat {
  if coat.phase is :gathering { return coat }
  fail calls.invalid("It's too late for that. The coat has been handed over.")
}

pub fn coat_to_wear(db: State, user: User, coat_id: Str, turn: Turn) -> Coat {
  coat = own_coat(db, user, coat_id)
  if coat.is_past(turn) {
    fail calls.invalid("That turn is over. The coat has moved on.")
  }

  if coat.phase != :wearing(turn) or coat.cousins.get(wearer_at(turn)) != user.id {
    fail calls.forbidden("It isn't your turn to wear the coat.")
  }

  coat
}

// Only a cousin who hasn't finished there gets it. Returns their seat too.
pub fn coat_in_attic(db: State, user: User, coat_id: Str) -> (Coat, Seat) {
  coat = own_coat(db, user, coat_id)
  seat =
    coat.seat_of(user.id) else fail calls.forbidden("Only the five cousins write in the attic.")
  if coat.phase is not :attic { fail calls.invalid("The attic isn't open.") }
  if coat.finished.has(seat) { fail calls.invalid("You've finished in the attic.") }
  (coat, seat)
}

// Returns how long the user has to wait too.
pub fn coat_to_go_on_with(db: State, user: User, coat_id: Str) -> (Coat, Wait) {
  coat = own_coat(db, user, coat_id)
  wait: Wait = if coat.cousins.has(user.id) { :cousin } else { :onlooker }
  (coat, wait)
}

pub spec fn is_outgrown_for(db: State, user: User, coat_id: Str) -> Bool {
  db.coats.row(coat_id) is some(coat)
    and hosts_or_wears(user, coat)
    and coat.phase is :voting | :revealed
}

pub fn outgrown_coat(db: State, user: User, coat_id: Str) -> Coat {
  coat = own_coat(db, user, coat_id)
  if coat.phase is :voting | :revealed { return coat }
  if coat.phase is :attic {
    fail calls.forbidden("The tales stay secret until the vote opens.")
  }

  fail calls.forbidden("The tales stay secret until the coat is outgrown.")
}

// Returns the user's seat too.
pub fn coat_to_vote_on(db: State, user: User, coat_id: Str) -> (Coat, Seat) {
  coat = outgrown_coat(db, user, coat_id)
  seat = coat.seat_of(user.id) else fail calls.forbidden("Only the five cousins vote.")
  if coat.phase is :revealed { fail calls.invalid("The vote has ended.") }
  (coat, seat)
}

pub fn revealed_coat(db: State, user: User, coat_id: Str) -> Coat {
  coat = own_coat(db, user, coat_id)
  if coat.phase is :revealed { return coat }
  fail calls.forbidden("The truth only comes out when the vote has ended.")
}

// ## Secrets
// main.stet claims that a query has no other way to open one.

// Returns none if there's no such tale, or if the user may not read it yet.
pub fn tale(db: State, user: User, key: CousinKey) -> Tale? {
  // Nobody reads another cousin's tale before the vote, and a stranger never does.
  claim if result is not none {
    db.coats.row(key.0) is some(its_coat)
      and hosts_or_wears(user, its_coat)
      and (db.tales.row(key)?.owner == user.id or its_coat.phase is :voting | :revealed)
  }

  (coat, stored) = (try db.coats.get(key.0), try db.tales.get(key))
  if not coat.includes(user.id) { return none }
  if stored.owner != user.id and coat.phase is not (:voting | :revealed) { return none }
  stored.read(private_rows.read_as(stored.owner))
}

// Returns none if there's no such vote, or if the user may not see it yet.
pub fn vote(db: State, user: User, key: CousinKey) -> Vote? {
  // Nobody sees another cousin's vote before the reveal, and a stranger never does.
  claim if result is not none {
    db.coats.row(key.0) is some(its_coat)
      and hosts_or_wears(user, its_coat)
      and (db.votes.row(key)?.owner == user.id or its_coat.phase is :revealed)
  }

  (coat, stored) = (try db.coats.get(key.0), try db.votes.get(key))
  if not coat.includes(user.id) { return none }
  if stored.owner != user.id and coat.phase is not :revealed { return none }
  stored.read(private_rows.read_as(stored.owner))
}
