// A screen that stays open while the game moves on has to be as good as a new one.
import random
import test_tabs { BrowserTab, css }
import server/scenarios { wait }
import ../share/game { Seat, Turn }
import ./family { handed_over, hosted_by_ann, names, outgrown }
import ./main { play }
import ./voting

with scenarios

test "whatever was ticked, and wherever the vote came from, a ballot shows what was saved" (
  seat: Seat,
  seed: u32,
) with test_tabs {
  set_time_limit(5m)
  play(() => {
    var dice = random.new(seed)
    family = outgrown()
    laptop = family.tab_of(seat)
    ballots = family.cousins[seat].send(Server.voting.ballots(family.coat_id))
    for ballot in ballots.filter(it => it.is_open).reversed() {
      its_tab = css("[role=tab]", showing: "Mark {ballot.about + 1}")
      texts = ballot.choices.filter(it => not it.is_mine).map(it => it.text)
      laptop.click(its_tab)
      for _ in 0..dice.below(5) { laptop.click(texts[dice.below(texts.size)]) }

      picked = texts[dice.below(texts.size)]
      if dice.below(3) == 0 {
        laptop.click(picked)
        laptop.click("That's the true story")
      } else {
        family.vote(seat, picked)
      }

      wait(2s)
      laptop.click(its_tab)
      expect laptop.texts(css(".tale:has(:checked) q")) == [picked]
    }
  })
}

test "each open screen says who may go on, until it offers that to its own person" with test_tabs {
  set_time_limit(5m)
  play(() => {
    is_host_wearing = each(false, true)
    (turns_taken, has_attic, offer, step) = each(
      (1, false, "Skip Bo's turn", "skip this turn"),
      (5, true, "Close the attic", "close the attic"),
      (5, false, "Close the vote", "close the vote"),
    )

    family = if is_host_wearing {
      hosted_by_ann(has_attic: has_attic)
    } else {
      handed_over(has_attic: has_attic)
    }

    tabs = [family.host_tab(), family.tab_of(1), family.tab_of(2)]

    // Ann is late, which mustn't shorten the waits that follow.
    scenarios.move_clock(30h)
    wait(5s)
    family.wear_until(turns_taken)
    line: Text = if is_host_wearing {
      "Any cousin may {step} after 24 hours."
    } else {
      "Gran may {step} after an hour, and any cousin after 24 hours."
    }

    // These stop just before and after an hour, and then 24.
    only_gran = [not is_host_wearing, false, false]
    for (pause, offered) in [
      (59m, [false; 3]),
      (1m, only_gran),
      (22h + 59m, only_gran),
      (1m, [true; 3]),
    ] {
      scenarios.move_clock(pause)
      wait(5s)
      for i, tab in tabs {
        expect tab.is_visible(offer) == offered[i] and tab.is_visible(line) != offered[i]
      }
    }
  })
}

test "whoever keeps the host waiting, one press goes on without just them" (is_late: [Bool; 5])
    with test_tabs {
  set_time_limit(5m)
  play(() => {
    family = handed_over()
    gran = family.host_tab()
    var last_mark: Turn? = none
    for turn in 0..5 {
      expect family.coat().phase == :wearing(turn)
      if is_late[turn] {
        press_after_an_hour(gran, "Skip {names[turn]}'s turn")
      } else {
        family.wear(turn, about: last_mark)
        last_mark = turn
      }
    }

    press_after_an_hour(gran, "Close the vote")
    expect family.coat().phase is :revealed
  })
}

fn press_after_an_hour(host: BrowserTab, offer: Str) {
  wait(5s)
  expect not host.is_visible(offer)
  scenarios.move_clock(1h)
  wait(5s)
  host.click(offer)
  host.click("Go on")
}
