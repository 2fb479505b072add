// Going on without a cousin who doesn't answer: skipping a turn, or closing the attic or the vote.
import calls { Seen }
import server/backend { Now, Tx, User }
import ../share/game { Phase }
import ./access
import ./coat { Coat }
import ./progress
import ./state { State }

spec fn may_go_on(user: User, saved: Coat?, now: Moment) -> Bool {
  coat = saved else return false
  if coat.phase is :gathering | :revealed { return false }
  waited = now - coat.phase_began
  if coat.cousins.has(user.id) { waited >= 24h } else { coat.host_id == user.id and waited >= 1h }
}

export query is_overdue(user: User, db: State, now: Now, coat_id: Text) -> Bool {
  claim (succeeds and result) == may_go_on(user, db.coats.row(coat_id), now)

  (coat, wait) = access.coat_to_go_on_with(db, user, coat_id)
  coat.is_overdue(now, wait)
}

export mutation go_on(user: User, edit db: State, edit tx: Tx, coat_id: Text, phase: Seen<Phase>) {
  spec saved = old db.coats.row(coat_id)
  claim succeeds == (may_go_on(user, saved, tx.now) and saved?.phase == phase.value)

  // Whoever else is silent, each of a coat's people can take it a step further within a day.
  claim if saved is some(stuck)
      and access.hosts_or_wears(user, stuck)
      and stuck.phase is :wearing(_) | :attic | :voting
      and stuck.phase == phase.value
      and tx.now - stuck.phase_began >= 24h {
    succeeds and db.coats.row(coat_id) is some(moved) and moved.phase != stuck.phase
  }

  (coat, wait) = access.coat_to_go_on_with(db, user, coat_id)
  phase.check_unchanged(coat.phase, "There's no need. The coat has just moved on.")
  if not coat.is_overdue(tx.now, wait) {
    fail calls.invalid("Nobody has kept you waiting for {wait.label} yet.")
  }

  closer_id = if coat.phase is :voting { some(user.id) } else { coat.closer_id }
  progress.move_on(edit db, edit tx, coat_id, Coat { ..coat, closer_id })
}
