// What may happen in the attic.
import server/saved_state { Tx }
import ./state { State }

pub fn keep(before: State, after: State, edit tx: Tx) {
  State { coats, .. } = after

  is_settled = coats.all_changes(before.coats, (_, was, now) => {
    was is none or now is none or was?.has_attic == now?.has_attic
  })

  kept_choice = tx.keeps_rule("whether a coat goes to the attic never changes", is_settled)
  proved require kept_choice
}
