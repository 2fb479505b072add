// A tale runs in the direction of its first letter, wherever it's shown. The browser orders an
// element's words by its direction, which `:dir` reads back.
import test_tabs { BrowserTab, css }
import server/scenarios { wait }
import ./family { Family, handed_over, wearing }
import ./main { play }
import ./turns { Telling, Wearing }

with scenarios, test_tabs

const hebrew = "נפלתי על העוגה של Grandma ואז ברחתי."
const arabic = "وقعت على كعكة Grandma ثم هربت."
const english = "I fell on the עוגה and ran."

fn check_directions(tab: BrowserTab, from_right: [Str], from_left: [Str]) {
  for tale in from_right { expect tab.texts(css(".tale :dir(rtl)")).has(tale) }
  for tale in from_left { expect tab.texts(css(".tale :dir(ltr)")).has(tale) }
}

test "a Hebrew or Arabic tale with an English word reads from the right, on every screen" {
  set_time_limit(2m)
  play(() => {
    story = each(hebrew, arabic)
    family = handed_over(has_attic: true)
    ann = family.tab_of(0)
    ann.type("What will the others see?", story)
    ann.type("How it really got there", story)
    expect ann.value(css("textarea:dir(rtl)")) == story
    expect ann.value(css("input:dir(rtl)")) == story
    ann.click("Hand it down to Bo")
    check_directions(ann, [story], [])
    expect family.cousins[0].send(Server.turns.my_tales(family.coat_id))[0].text == story

    bos = Wearing { ..wearing(1, none), invention: Telling { about: 0, text: english } }
    family.cousins[1].send(Server.turns.wear(family.coat_id, bos))
    for turn in 2..5 { family.wear(turn, about: 1) }
    family.skip()
    di = family.tab_of(3)
    check_directions(di, [story], [english])
    family.skip()
    wait(5s)
    expect di.is_visible("What really happened")
    check_directions(di, [story], [english])
    di.set_printing(true)
    check_directions(di, [story], [english])
  })
}
