// Who may see and do what. Queries and mutations get their rows from these functions, and don't
// test the user themselves.
import calls
import server/backend { User }
import ./coat { Coat }
import ./state { State }

// The coats that the user hosts or wears, with their ids, newest first.
pub fn own_coats(db: State, user: User) -> List<(Text, Coat)> {
  db.coats.all_with_key(it => it.person, user.id).reversed().to_list()
}

// Only a coat's host and its cousins get it. Nobody else can tell that it exists.
pub fn own_coat(db: State, user: User, coat_id: Str) -> Coat {
  claim if succeeds { result.host_id == user.id or result.cousins.has(user.id) }

  if db.coats.get(coat_id) is some(coat) and coat.includes(user.id) { return coat }
  fail calls.not_found("That coat isn't one of yours.")
}

// An invitation lets a stranger in until the coat is handed over.
pub fn invited_coat(db: State, user: User, code: Str) -> (Text, Coat) {
  if db.coats.find(it => it.invitation, code) is some((coat_id, coat))
      and (coat.phase is :gathering or coat.includes(user.id)) {
    return (coat_id, coat)
  }

  fail calls.not_found("That invitation isn't open. Ask whoever sent it for a new one.")
}

pub fn is_host(user: User, coat: Coat) -> Bool { coat.host_id == user.id }

pub fn hosted_coat(db: State, user: User, coat_id: Str) -> Coat {
  coat = own_coat(db, user, coat_id)
  if not is_host(user, coat) { fail calls.forbidden("Only the host can do that.") }
  coat
}

pub fn coat_to_arrange(db: State, user: User, coat_id: Str) -> Coat {
  still_gathering(hosted_coat(db, user, coat_id))
}

pub fn coat_to_leave(db: State, user: User, coat_id: Str) -> Coat {
  still_gathering(own_coat(db, user, coat_id))
}

fn still_gathering(take coat: Coat) -> Coat {
  if coat.phase is :gathering { return coat }
  fail calls.invalid("It's too late for that. The coat has been handed over.")
}
