// Phrases that several screens use.
import ../../share/game { Turn, Wait, wearer_at }
import ../../share/marks { Mark }
import ../../src/coats { ShownCoat }

pub fn hosts_wait(has_attic: Bool) -> Text {
  close = if has_attic { ", close the attic or close the vote" } else { " or close the vote" }
  "If you wear the coat, you wait {Wait.cousin.label} to skip a turn{close}. If you don't, you wait {Wait.onlooker.label}."
}

pub fn wearer_name(coat: ShownCoat, turn: Turn) -> Text { coat.cousins[wearer_at(turn)].name }

pub fn mark_summary(mark: Mark) -> Text {
  "{mark.dye.label} {mark.kind.name} on the {mark.spot.label.lower_ascii()}"
}

// Gives "Ann", "Ann and Bo", or "Ann, Bo and Cy".
pub fn listed(names: [Text]) -> Text {
  if names.size < 2 { return names.join("") }
  "{names[..names.size - 1].join(", ")} and {names[names.size - 1]}"
}
