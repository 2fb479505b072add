// What's saved about a coat. All of its people may see these.
import ../share/game { Cloth, Phase, Seat, Winters, cousin_count }

pub type CoatName = Text
  where not it.is_blank() and it.char_count() <= 60, "Name the coat, in up to 60 characters."

// `cousins` has their accounts' ids, in the order that they wear the coat.
pub data Coat {
  name: CoatName,
  cloth: Cloth,
  winters: Winters,
  host_id: Text,
  cousins: List<Text>,
  phase: Phase = :gathering,
  phase_began: Moment,
} where cousins.size == cousin_count or (cousins.size < cousin_count and phase is :gathering)

pub fn Coat.includes(self, person_id: Str) -> Bool {
  @host_id == person_id or @cousins.has(person_id)
}
