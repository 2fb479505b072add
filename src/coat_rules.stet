// How a coat may change. `State.rules` asks each of these about every coat that a change touches.
// `was` is none for a coat that's new, and `now` is none for one that's thrown away.
import ../share/game { cousin_count }
import ./coat { Coat }

pub fn is_host_in_charge(was: Coat?, now: Coat?, user_id: Str) -> Bool {
  before = was else return now?.host_id == user_id
  after = now else return before.host_id == user_id
  if after.host_id != before.host_id { return false }
  if before.host_id == user_id { return true }

  is_same_or_own_place = after.cousins == before.cousins
    or after.cousins == before.cousins + [Text(user_id)]
    or after.cousins == before.cousins.filter(id => id != user_id)
  is_same_or_own_place and (before.phase is :gathering) == (after.phase is :gathering)
}

pub fn is_lineup_fixed(was: Coat?, now: Coat?) -> Bool {
  before = was else return true
  before.phase is :gathering
    or (now is some(after) and after.cousins == before.cousins and after.winters == before.winters)
}

pub fn goes_forward(was: Coat?, now: Coat?) -> Bool {
  after = now else return true
  before = was else return after.phase is :gathering
  match (before.phase, after.phase) {
    (:gathering, :wearing(turn)) => turn == 0
    (:wearing(turn), :wearing(next)) =>
      next == turn or (next == turn + 1 and next < after.winters * cousin_count)
    (:wearing(turn), :voting) => turn + 1 >= after.winters * cousin_count
    (:voting, :revealed) => true
    else => before.phase == after.phase
  }
}
