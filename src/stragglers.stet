// Going on without a cousin who doesn't answer, by skipping their turn or closing the vote.
import calls { Seen }
import server/backend { Now, Tx, User }
import ../share/game { Phase }
import ./access
import ./progress
import ./state { State }

export query is_overdue(user: User, db: State, now: Now, coat_id: Text) -> Bool {
  access.hosted_coat(db, user, coat_id).is_overdue(now)
}

export mutation go_on(user: User, edit db: State, edit tx: Tx, coat_id: Text, phase: Seen<Phase>) {
  coat = access.hosted_coat(db, user, coat_id)
  phase.check_unchanged(coat.phase, "There's no need. The coat has just moved on.")
  if not coat.is_overdue(tx.now) {
    fail calls.invalid("Nobody has kept you waiting for an hour yet.")
  }

  progress.move_on(edit db, edit tx, coat_id, coat)
}
