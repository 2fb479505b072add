// What may happen in the attic.
import server/saved_state { Tx }
import ../share/game { Seat, seats, wearer_at }
import ./coat { Coat }
import ./state { State }
import ./tale { CousinKey }

pub fn keep(before: State, after: State, edit tx: Tx) {
  State { coats, tales, .. } = after

  is_settled = coats.all_changes(before.coats, (_, was, now) => {
    was is none or now is none or was?.has_attic == now?.has_attic
  })

  kept_choice = tx.keeps_rule("whether a coat goes to the attic never changes", is_settled)
  proved require kept_choice

  is_invention = tales.all_changes(before.tales, (key, _, now) => {
    before.coats.get(key.0)?.phase != :attic
      or (now?.owner == tx.user_id and is_own_invention(before, key, tx.user_id))
  })

  kept_writers = tx.keeps_rule("in the attic, cousins explain each other's marks", is_invention)
  proved require kept_writers

  is_in_share = tales.all_changes(before.tales, (key, _, _) => fits_share(before, after, key))
  kept_shares = tx.keeps_rule("nobody has more than three inventions a winter", is_in_share)
  proved require kept_shares

  is_final = coats.all_changes(before.coats, (_, was, now) => stays_finished(was, now))
  kept_final = tx.keeps_rule("finishing in the attic is final", is_final)
  proved require kept_final

  is_willing = coats.all_changes(before.coats, (coat_id, _, _) => {
    seats.all(seat => is_not_shut_out(before, after, coat_id, seat, tx.user_id))
  })

  kept_willing = tx.keeps_rule("nobody stops a cousin who has more to write", is_willing)
  proved require kept_willing
}

fn is_own_invention(before: State, key: CousinKey, user_id: Str) -> Bool {
  (coat_id, about, seat) = key
  coat = before.coats.get(coat_id) else return false
  coat.cousins.get(seat) == user_id
    and not coat.finished.has(seat)
    and before.marks.has((coat_id, about))
    and wearer_at(about) != seat
}

// Until the attic, a cousin has one turn in each winter, and a turn has one invention at most.
fn fits_share(before: State, after: State, key: CousinKey) -> Bool {
  (coat_id, _, seat) = key
  coat = before.coats.get(coat_id) else return false
  coat.phase is not :attic or after.invention_count(coat_id, seat) <= 3 * coat.winters
}

fn stays_finished(was: Coat?, now: Coat?) -> Bool {
  before = was else return true
  after = now else return true
  before.finished.all(seat => after.finished.has(seat))
}

fn is_not_shut_out(before: State, after: State, coat_id: Str, seat: Seat, user_id: Str) -> Bool {
  now = after.coats.get(coat_id) else return true
  if not now.finished.has(seat) { return true }
  was = before.coats.get(coat_id) else return false
  was.finished.has(seat)
    or (was.phase is :attic and was.cousins.get(seat) == user_id)
    or (now.phase is :attic and after.inventions_left(coat_id, now.winters, seat) <= 0)
}
