// Settling who wears a coat and in what order, and then handing it over.
import calls { Seen }
import server/backend { After, Tx, User }
import ../share/game { cousin_count }
import ./access
import ./coat { Coat, Cousins }
import ./invitations
import ./progress
import ./state { State }

export mutation set_order(user: User, edit db: State, coat_id: Text, order: Cousins) {
  claim if succeeds { db.coats.row(coat_id)?.cousins == order }

  coat = access.coat_to_arrange(db, user, coat_id)
  if order.size != coat.cousins.size or not order.all(id => coat.cousins.has(id)) {
    fail calls.invalid("Someone has just joined or left. Set the order again.")
  }

  db.coats.put(coat_id, Coat { ..coat, cousins: order })
}

export mutation leave(user: User, edit db: State, coat_id: Text) {
  coat = access.coat_to_leave(db, user, coat_id)
  db.coats.put(coat_id, coat.without(user.id))
}

// The invitation is replaced too, or the cousin could come straight back.
export mutation remove(_user: User, coat_id: Text, cousin_id: Text) -> After<Removal, ()> {
  claim if succeeds {
    last invitations.new_code returned code and result.value.invitation == code
  }

  After(Removal { coat_id, cousin_id, invitation: invitations.new_code() })
}

data Removal { coat_id: Text, cousin_id: Text, invitation: Text }

Removal is backend.Change {
  fn save(self, user: User, edit db: State, edit _tx: Tx) {
    claim if succeeds {
      db.coats.row(@coat_id) is some(saved)
        and saved.invitation == @invitation
        and not saved.cousins.has(@cousin_id)
    }

    coat = access.coat_to_arrange(db, user, @coat_id)
    db.coats.put(@coat_id, Coat { ..coat.without(@cousin_id), invitation: @invitation })
  }
}

// This can't be undone, so it's refused unless the order is the one that the host saw.
export mutation hand_over(
  user: User,
  edit db: State,
  edit tx: Tx,
  coat_id: Text,
  order: Seen<List<Text>>,
) {
  coat = access.coat_to_arrange(db, user, coat_id)
  if coat.cousins.size < cousin_count { fail calls.invalid("The coat needs five cousins first.") }
  order.check_unchanged(coat.cousins, "The order has just changed. Check it, and try again.")
  progress.move_on(edit db, edit tx, coat_id, coat)
}

export mutation throw_away(user: User, edit db: State, coat_id: Text) {
  _ = access.coat_to_arrange(db, user, coat_id)
  db.coats.remove(coat_id)
}
