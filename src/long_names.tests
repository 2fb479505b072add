// People choose their own names, and every screen has to have room for them.
import test_tabs { BrowserTab, css }
import server/scenarios { wait }
import ./family { gathered }
import ./main { play }

with scenarios, test_tabs

test "a turn fits a phone when the next cousin has a long name" {
  play(() => {
    family = gathered(surname: " Fernanda de la Cruz y Villanueva-Ortiz")
    family.hand_over()
    ann = family.tab_of(0)
    ann.resize(375, 800)
    expect not ann.overflows_horizontally(css("html"))
  })
}

test "each of the game's screens fits a phone and a laptop with the widest names" {
  set_time_limit(3m)
  play(() => {
    family = gathered(surname: "W".repeat(96), has_attic: true)
    tabs = [family.host_tab(), family.tab_of(1)]
    check_fit(tabs)
    tabs[0].click("Start the first winter")
    expect not tabs[0].overflows_horizontally(css("dialog"))
    tabs[0].click("Hand it over")
    family.wear(0)
    scenarios.move_clock(1h)
    check_fit(tabs)
    for turn in 1..5 { family.wear(turn, about: 0) }
    family.finish(0)
    check_fit(tabs)
    family.close_attic()
    check_fit(tabs)
    family.vote(2, "Fib 1")
    family.close_vote()
    check_fit(tabs)
    tabs[0].visit("/")
    tabs[1].visit("/join/{family.coat().invitation}")
    check_fit(tabs)
  })
}

fn check_fit(tabs: [BrowserTab]) {
  wait(5s)
  for tab in tabs {
    for width in [1000, 375] {
      tab.resize(width, 800)
      expect not tab.overflows_horizontally(css("html"))
    }
  }
}
