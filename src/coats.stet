// Starting a coat, and finding one's own.
import server/backend { Tx, User }
import ../share/game { Cloth, Phase, Winters }
import ./access
import ./account
import ./coat { Coat, CoatName }
import ./state { State }

pub data NewCoat { name: CoatName, cloth: Cloth, winters: Winters, is_host_wearing: Bool }

// What all of a coat's people may know about it.
pub data ShownCoat {
  key id: Text,
  name: Text,
  cloth: Cloth,
  winters: Winters,
  host: Text,
  phase: Phase,
}

fn shown(db: State, id: Str, coat: Coat) -> ShownCoat {
  ShownCoat {
    id,
    name: coat.name,
    cloth: coat.cloth,
    winters: coat.winters,
    host: account.name_of(db, coat.host_id),
    phase: coat.phase,
  }
}

export query mine(user: User, db: State) -> List<ShownCoat> {
  access.own_coats(db, user).map(((id, coat)) => shown(db, id, coat))
}

export query one(user: User, db: State, coat_id: Text) -> ShownCoat {
  shown(db, coat_id, access.own_coat(db, user, coat_id))
}

export mutation start(user: User, edit db: State, edit tx: Tx, wanted: NewCoat) -> Text {
  id = tx.new_id()
  db.coats.insert(id, Coat {
    name: wanted.name,
    cloth: wanted.cloth,
    winters: wanted.winters,
    host_id: user.id,
    cousins: if wanted.is_host_wearing { [user.id] } else { [] },
    phase_began: tx.now,
  })

  id
}
