// A screen that stays open while the game moves on has to be as good as a new one.
import random
import test_tabs { css }
import server/scenarios { wait }
import ../share/game { Seat }
import ./family { outgrown }
import ./main { play }
import ./voting

with scenarios

test "whatever was ticked, and wherever the vote came from, a ballot shows what was saved" (
  seat: Seat,
  seed: u32,
) with test_tabs {
  set_time_limit(5m)
  play(() => {
    var dice = random.new(seed)
    family = outgrown()
    laptop = family.tab_of(seat)
    ballots = family.cousins[seat].send(Server.voting.ballots(family.coat_id))
    for ballot in ballots.filter(it => it.is_open).reversed() {
      its_tab = css("[role=tab]", showing: "Mark {ballot.about + 1}")
      texts = ballot.choices.filter(it => not it.is_mine).map(it => it.text)
      laptop.click(its_tab)
      for _ in 0..dice.below(5) { laptop.click(texts[dice.below(texts.size)]) }

      picked = texts[dice.below(texts.size)]
      if dice.below(3) == 0 {
        laptop.click(picked)
        laptop.click("That's the true story")
      } else {
        family.vote(seat, picked)
      }

      wait(2s)
      laptop.click(its_tab)
      expect laptop.texts(css(".tale:has(:checked) q")) == [picked]
    }
  })
}
