// Whatever is in a name or a description, the words around it read from left to right.
import test_tabs
import server/scenarios
import ./family { gathered }
import ./main { play }

with scenarios, test_tabs

test "a name that was saved with U+202E at its end doesn't reverse what follows" {
  play(() => {
    family = gathered(surname: "\u{202E}")
    gran = family.gran.open_tab(family.address())
    gran.click("Start the first winter")
    expect gran.is_visible(
      "It goes to Ann, then Bo, then Cy, then Di, then Ed. That can't be changed later."
    )
    gran.click("Hand it over")
    family.wear(0)
    expect family.tab_of(2).is_visible("Bo has the coat")
  })
}
