// How a coat may change. `was` is none for a coat that's new, and `now` is none for one that's
// thrown away.
import server/saved_state { Tx }
import ../share/game { cousin_count, seats }
import ./coat { Coat }
import ./state { State }

pub fn keep(before: State, after: State, edit tx: Tx) {
  State { coats, .. } = after

  is_by_host =
    coats.all_changes(before.coats, (_, was, now) => { is_host_in_charge(was, now, tx.user_id) })

  kept_host = tx.keeps_rule("only the host arranges a coat", is_by_host)
  proved require kept_host

  is_willing =
    coats.all_changes(before.coats, (_, was, now) => adds_nobody_else(was, now, tx.user_id))
  kept_willing = tx.keeps_rule("nobody is given a place by someone else", is_willing)
  proved require kept_willing

  fits_racks = coats.all_changes(before.coats, (_, was, now) => fits_new_racks(after, was, now))
  kept_racks = tx.keeps_rule("nobody gets more than 500 coats", fits_racks)
  proved require kept_racks

  is_fixed = coats.all_changes(before.coats, (_, was, now) => is_lineup_fixed(was, now))
  kept_lineup = tx.keeps_rule("the order is fixed once the coat is handed over", is_fixed)
  proved require kept_lineup

  is_forward = coats.all_changes(before.coats, (coat_id, was, now) => {
    goes_forward(was, now, after.has_marks(coat_id))
  })

  kept_forward = tx.keeps_rule("the coat only goes forward", is_forward)
  proved require kept_forward

  is_patient = coats.all_changes(before.coats, (coat_id, _, _) => {
    leaves_nobody_behind(before, after, coat_id, tx.user_id, tx.now)
  })

  kept_patience = tx.keeps_rule("nobody is left behind before their time is up", is_patient)
  proved require kept_patience

  is_signed = coats.all_changes(before.coats, (coat_id, _, _) => {
    records_closer(before, after, coat_id, tx.user_id)
  })

  kept_closer = tx.keeps_rule("a coat records who really closed its vote", is_signed)
  proved require kept_closer
}

fn is_host_in_charge(was: Coat?, now: Coat?, user_id: Str) -> Bool {
  before = was else return now?.host_id == user_id
  after = now else return before.host_id == user_id
  if after.host_id != before.host_id { return false }
  if before.host_id == user_id { return true }

  is_same_or_own_place = after.cousins == before.cousins
    or after.cousins == before.cousins + [Text(user_id)]
    or after.cousins == before.cousins.filter(id => id != user_id)
  Coat { cousins, phase, phase_began, closer_id, finished, .. } = after
  is_same_or_own_place
    and after == Coat { ..before, cousins, phase, phase_began, closer_id, finished }
    and (before.phase is :gathering) == (after.phase is :gathering)
}

fn adds_nobody_else(was: Coat?, now: Coat?, user_id: Str) -> Bool {
  after = now else return true
  after.cousins.all(id => id == user_id or (was is some(before) and before.cousins.has(id)))
}

// Every mark, tale and vote belongs to a coat, so this bounds all that one person can store.
fn fits_new_racks(db: State, was: Coat?, now: Coat?) -> Bool {
  after = now else return true
  fits_rack(db, was, after.host_id) and after.cousins.all(id => fits_rack(db, was, id))
}

fn fits_rack(db: State, was: Coat?, person_id: Str) -> Bool {
  if was is some(before) and before.includes(person_id) { return true }
  db.coats.count_by(it => it.person, person_id) <= 500
}

// This covers the hand-over itself, so the coat is worn in the order that was set before it.
fn is_lineup_fixed(was: Coat?, now: Coat?) -> Bool {
  before = was else return true
  after = now else return before.phase is :gathering
  (before.phase is :gathering and after.phase is :gathering)
    or (after.cousins == before.cousins and after.winters == before.winters)
}

fn goes_forward(was: Coat?, now: Coat?, has_marks: Bool) -> Bool {
  after = now else return true
  before = was else return after.phase is :gathering
  match (before.phase, after.phase) {
    (:gathering, :wearing(turn)) => turn == 0
    (:wearing(turn), :wearing(next)) =>
      next == turn or (next == turn + 1 and next < after.winters * cousin_count)
    (:wearing(turn), :attic | :voting) => turn + 1 >= after.winters * cousin_count
      and (after.phase is :attic) == (before.has_attic and has_marks)
    (:attic, :voting) | (:voting, :revealed) => true
    else => before.phase == after.phase
  }
}

fn leaves_nobody_behind(
  before: State,
  after: State,
  coat_id: Str,
  user_id: Str,
  time: Moment,
) -> Bool {
  was = before.coats.get(coat_id) else return true
  now = after.coats.get(coat_id) else return true

  // The wait would mean nothing if a change could set the clock back.
  if now.phase == was.phase { return now.phase_began == was.phase_began }
  if now.phase_began != time { return false }

  is_finished = match was.phase {
    :wearing(turn) => after.marks.has((coat_id, turn))
    :attic => seats.all(seat => now.finished.has(seat))
    :voting => after.has_every_vote(coat_id)
    :gathering | :revealed => true
  }

  if is_finished { return true }
  waited = time - was.phase_began
  if was.cousins.has(user_id) { waited >= 24h } else { was.host_id == user_id and waited >= 1h }
}

fn records_closer(before: State, after: State, coat_id: Str, user_id: Str) -> Bool {
  now = after.coats.get(coat_id) else return true
  was = before.coats.get(coat_id) else return now.closer_id is none
  if was.phase is not :voting or now.phase is not :revealed {
    return now.closer_id == was.closer_id
  }

  now.closer_id == user_id or (now.closer_id == was.closer_id and after.has_every_vote(coat_id))
}
