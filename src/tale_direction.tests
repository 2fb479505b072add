// Wherever a tale is shown, it's as it was typed, and runs in the direction of its first letter.
// The browser orders an element's words by its direction, which `:dir` reads back.
import test_tabs { BrowserTab, css }
import server/scenarios { wait }
import ./family { Family, handed_over }
import ./main { play }
import ./name_direction { Piece }
import ./turns { Wearing }

with scenarios, test_tabs

const hebrew = "נפלתי על העוגה של Grandma ואז ברחתי."
const arabic = "وقعت على كعكة Grandma ثم هربت."
const english = "I fell on the עוגה and ran."

fn check_directions(tab: BrowserTab, from_right: [Str], from_left: [Str]) {
  for tale in from_right { expect tab.texts(css(".tale :dir(rtl)")).has(tale) }
  for tale in from_left { expect tab.texts(css(".tale :dir(ltr)")).has(tale) }
}

test "a Hebrew or Arabic tale with an English word reads from the right, on every screen" {
  set_time_limit(2m)
  play(() => {
    story = each(hebrew, arabic)
    family = handed_over(has_attic: true)
    ann = family.tab_of(0)
    ann.type("Where?", "Hood")
    ann.type("What will the others see?", story)
    ann.type("How it really got there", story)
    expect ann.value(css("textarea:dir(rtl)")) == story
    expect ann.value(css("input:dir(rtl)")) == story
    ann.click("Hand it down to Bo")
    check_directions(ann, [story], [])
    expect family.cousins[0].send(Server.turns.my_tales(family.coat_id))[0].text == story

    family.wear(1, about: 0, invention: english)
    for turn in 2..5 { family.wear(turn, about: 1) }
    family.close_attic()
    di = family.tab_of(3)
    check_directions(di, [story], [english])
    family.close_vote()
    wait(5s)
    expect di.is_visible("What really happened")
    check_directions(di, [story], [english])
    di.set_printing(true)
    check_directions(di, [story], [english])
  })
}

test "a tale keeps its line break, and its markup is shown as it was typed" {
  play(() => {
    family = handed_over()
    family.wear(0, story: "It rained.\n<b>We</b> ran.")
    ann = family.tab_of(0)
    check_two_lines(ann)
    for turn in 1..5 { family.wear(turn, about: 0) }
    check_two_lines(family.tab_of(3))
    family.close_vote()
    wait(5s)
    expect ann.is_visible("What really happened")
    check_two_lines(ann)
  })
}

// `texts` has a space for a line break, so this goes by the height, which is 25.5 for each line.
fn check_two_lines(tab: BrowserTab) {
  story = css(".tale :is(p, q)", showing: "It rained.")
  expect tab.texts(story) == ["It rained. <b>We</b> ran."]
  expect 50.0 <= tab.bounding_box(story).height <= 52.0
}

// Only the tales end in this, so it finds them wherever a screen has put them.
const tag = "Zz"

test "whatever a tale begins with, it runs from its first letter and turns nothing else round" (
  pieces: [Piece; 4],
) {
  set_time_limit(5m)
  tale = "{pieces.map(it => it.text).join("")}{tag}"
  play(() => {
    family = handed_over(has_attic: true)
    (bo, gran) = (family.tab_of(1), family.host_tab())
    for turn in 0..5 {
      if turn == 1 { check_boxes(bo, tale, pieces) }
      family.wear(turn, about: if turn > 0 { some(0) } else { none }, invention: tale, story: tale)
      if turn == 1 { check_tales(bo, pieces) }
    }

    check_tales(bo, pieces)
    check_boxes(bo, tale, pieces)
    family.close_attic()
    check_tales(gran, pieces)
    family.close_vote()
    check_tales(gran, pieces)
  })
}

fn starts_from_right(pieces: [Piece]) -> Bool {
  for piece in pieces {
    if piece is :latin { return false }
    if piece is :hebrew | :arabic | :adlam | :right_mark | :arabic_mark { return true }
  }

  false
}

// Types the tale in each box, and then empties it again.
fn check_boxes(tab: BrowserTab, tale: Str, pieces: [Piece]) {
  wait(5s)
  for label in ["Invent how it got there", "How it really got there"] {
    if not tab.is_visible(label) { continue }
    tab.paste(label, tale)
    expect tab.count(css("textarea:dir(rtl)")) == if starts_from_right(pieces) { 1 } else { 0 }
    tab.type(label, "")
  }
}

// Each tale has all of its letters, and nothing that could force them into another order.
fn check_tales(tab: BrowserTab, pieces: [Piece]) {
  wait(5s)
  tales = tab.texts(css("main :not(:has(*))", showing: tag))
  kept = pieces.filter(it => {
    it is :latin | :digit | :hebrew | :arabic | :adlam | :right_mark | :arabic_mark
  })

  expect not tales.is_empty()
  for tale in tales {
    expect tale.replace(" ", "") == "{kept.map(it => it.text).join("")}{tag}"
  }

  expect tab.texts(css(":dir(rtl)")) == if starts_from_right(pieces) { tales } else { [] }
}
