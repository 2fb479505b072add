// Going on without a cousin who doesn't answer, by skipping their turn or closing the vote.
import calls { Seen }
import server/backend { Now, Tx, User }
import ../share/game { Phase }
import ./access
import ./progress
import ./state { State }

export query is_overdue(user: User, db: State, now: Now, coat_id: Text) -> Bool {
  access.hosted_coat(db, user, coat_id).is_overdue(now)
}

export mutation go_on(user: User, edit db: State, edit tx: Tx, coat_id: Text, phase: Seen<Phase>) {
  spec saved = old db.coats.row(coat_id)

  // Whoever else is silent, each of a coat's people can take it a step further within a day.
  claim if saved is some(stuck)
      and access.hosts_or_wears(user, stuck)
      and stuck.phase is :wearing(_) | :voting
      and stuck.phase == phase.value
      and tx.now - stuck.phase_began >= 24h {
    succeeds and db.coats.row(coat_id) is some(moved) and moved.phase != stuck.phase
  }

  coat = access.hosted_coat(db, user, coat_id)
  phase.check_unchanged(coat.phase, "There's no need. The coat has just moved on.")
  if not coat.is_overdue(tx.now) {
    fail calls.invalid("Nobody has kept you waiting for an hour yet.")
  }

  progress.move_on(edit db, edit tx, coat_id, coat)
}
