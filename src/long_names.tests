// People choose their own names, and every screen has to have room for them.
import test_tabs { css }
import server/scenarios
import ./family { gathered }
import ./main { play }

with scenarios, test_tabs

test "a turn fits a phone when the next cousin has a long name" {
  play(() => {
    family = gathered(surname: " Fernanda de la Cruz y Villanueva-Ortiz")
    family.hand_over()
    ann = family.tab_of(0)
    ann.resize(375, 800)
    expect not ann.overflows_horizontally(css("html"))
  })
}
