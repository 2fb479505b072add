// Taking a place in a coat, by the link that its people pass round.
import calls
import codec
import server/backend { User }
import ../share/direction
import ../share/game { Cloth, cousin_count }
import ./access
import ./account
import ./coat { Coat }
import ./state { State }

// Whoever has a coat's code can join it, so it has to be impossible to guess.
pub fn new_code() -> Text {
  claim last Random.bytes returned drawn and drawn.size >= 12 and result == codec.hex(drawn)

  codec.hex(Random.bytes(12))
}

// `own_coat_id` is only given to someone who is one of the coat's people already.
pub data Invitation { name: Text, cloth: Cloth, host: Text, places_left: Int, own_coat_id: Text? }

export query open(user: User, db: State, code: Text) -> Invitation {
  (coat_id, coat) = access.invited_coat(db, user, code)
  Invitation {
    name: direction.contained(coat.name),
    cloth: coat.cloth,
    host: account.name_of(db, coat.host_id),
    places_left: cousin_count - coat.cousins.size,
    own_coat_id: if coat.includes(user.id) { some(coat_id) } else { none },
  }
}

// Puts the user last in the order, and returns the coat's id.
export mutation accept(user: User, edit db: State, code: Text) -> Text {
  (coat_id, coat) = access.invited_coat(db, user, code)
  if coat.cousins.has(user.id) { return coat_id }
  if coat.cousins.size >= cousin_count {
    fail calls.invalid("This coat already has its five cousins.")
  }

  if not access.is_host(user, coat) { access.check_room_on_rack(db, user) }
  db.coats.put(coat_id, Coat { ..coat, cousins: coat.cousins + [user.id] })
  coat_id
}
