// Who may see and do what. Queries and mutations get their rows from these functions, and don't
// test the user themselves.
import server/backend { User }
import ./coat { Coat }
import ./state { State }

// The coats that the user hosts or wears, with their ids, newest first.
pub fn own_coats(db: State, user: User) -> List<(Text, Coat)> {
  db.coats.all_with_key(it => it.person, user.id).reversed().to_list()
}
