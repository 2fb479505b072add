// A vote is final, so a voter has to see which ballot they're on, and only they may change that.
import test_tabs { BrowserTab, css }
import server/scenarios { wait }
import ../share/game { Seat, Turn, Winters }
import ./family { Family, handed_over, names, outgrown }
import ./main { play }
import ./voting { Ballot }

with scenarios, test_tabs

const button = "That's the true story"

// Each tale is `length` characters long, and begins as in "Ann on 4".
fn long_ballots(length: Size = 130, winters: Winters = 1) -> Family {
  family = handed_over(winters: winters, has_attic: true)
  family.fill_ballots((about, seat) => {
    Text("{names[seat]} on {about}{" and so it went".repeat(40)}".first_bytes(length))
  })

  family
}

fn phone_of(family: Family, seat: Seat) -> BrowserTab {
  phone = family.tab_of(seat)
  phone.resize(390, 750)
  phone
}

fn open_mark(tab: BrowserTab, about: Turn) { tab.click(css("[role=tab]:nth-of-type({about + 1})")) }

fn true_story(about: Turn) -> Text { css(".tale", showing: "{names[about % 5]} on {about}") }

// Ticks the true story, scrolls until the button is `height` from the top, and presses it.
fn vote_on(tab: BrowserTab, about: Turn, height: F64 = 375.0) {
  tab.click(true_story(about))
  tab.hover(button)
  tab.scroll_by(button, 0.0, tab.bounding_box(button).y - height)
  wait(1s)
  tab.click(button)
}

fn ballots_of(family: Family, seat: Seat) -> List<Ballot> {
  family.cousins[seat].send(Server.voting.ballots(family.coat_id))
}

// The marks that this cousin has yet to vote on.
fn owed(family: Family, seat: Seat) -> List<Turn> {
  ballots_of(family, seat).filter(it => it.is_open).map(it => it.about)
}

fn vote_elsewhere(family: Family, seat: Seat, about: Turn) {
  choices = ballots_of(family, seat)[about].choices.filter(it => not it.is_mine)
  family.cousins[seat].send(Server.voting.cast(family.coat_id, about, choices[0].ticket))
}

fn check_saved(family: Family, seat: Seat, about: Turn) {
  ballot = ballots_of(family, seat)[about]
  picked = ballot.choices.first_where(it => it.ticket == ballot.picked)
  expect picked is some(choice) and choice.text.starts_with("{names[about % 5]} on {about}")
}

// Whether the first line of the first match is between the header and the foot of the screen.
fn starts_in_sight(tab: BrowserTab, target: Str, screen_height: F64 = 750.0) -> Bool {
  header = tab.bounding_box(css(".shell > header"))
  header.y + header.height <= tab.bounding_boxes(target)[0].y <= screen_height - 28.0
}

fn check_fresh_ballot(tab: BrowserTab, about: Turn, screen_height: F64 = 750.0) {
  expect tab.texts(css("form strong")) == ["{about + 1}. Mark {about}"]
  expect starts_in_sight(tab, css("form strong"), screen_height: screen_height)
  expect starts_in_sight(tab, css(".tale q"), screen_height: screen_height)
  expect tab.count(css(":checked")) == 0
}

fn check_votes_are_in(tab: BrowserTab, screen_height: F64 = 750.0) {
  heading = css("h2", text: "Your votes are in")
  expect starts_in_sight(tab, heading, screen_height: screen_height) and tab.is_focused(heading)
}

fn ballot_top(tab: BrowserTab) -> F64 { tab.bounding_box(css("form")).y }

test "each vote brings the top of the next ballot into sight, and the last says so" {
  set_time_limit(2m)
  play(() => {
    ed = phone_of(long_ballots(length: each(130, 600)), 4)
    for about in 0..3 {
      vote_on(ed, about)
      check_fresh_ballot(ed, about + 1)
    }

    vote_on(ed, 3)
    check_votes_are_in(ed)
  })
}

test "the keyboard goes on from the next ballot's title" {
  play(() => {
    ed = phone_of(long_ballots(), 4)
    ed.click(true_story(0))
    ed.press_in(button, "enter")
    expect ed.is_focused(css("h3", showing: "2. Mark 1"))
    ed.press("tab")
    expect ed.is_focused(css(".tale:nth-child(1 of :has(:enabled)) input"))
  })
}

test "the last vote of all shows the top of the results, to just its voter" {
  set_time_limit(2m)
  play(() => {
    family = long_ballots(length: 600)
    for seat in 0..4 {
      for about in owed(family, seat) { vote_elsewhere(family, seat, about) }
    }

    for about in 1..4 { vote_elsewhere(family, 4, about) }
    (ed, di) = (phone_of(family, 4), phone_of(family, 3))
    ed.set_network(each(:ok, :late_reply(5s), :lost_reply(1)))
    vote_on(ed, 0)
    wait(10s)
    verdict = css(".scoreboard h2")
    expect starts_in_sight(ed, verdict) and ed.is_focused(verdict)
    expect di.is_visible(verdict) and not di.is_focused(verdict)
    expect starts_in_sight(di, css("h1"))
  })
}

test "the results take the focus after the last vote, but not when the coat is opened again" {
  play(() => {
    family = outgrown()
    family.vote_until(4)
    for voter in 0..3 { family.vote(voter, "Truth 4") }
    (di, verdict) = (phone_of(family, 3), css(".scoreboard h2"))
    di.click("Truth 4")
    di.click(button)
    wait(2s)
    expect starts_in_sight(di, verdict) and di.is_focused(verdict)

    di.click("The Cousins' Coat")
    di.click(css(".rack a"))
    check_opened_at_top(di)
    di.reload()
    check_opened_at_top(di)
  })
}

fn check_opened_at_top(tab: BrowserTab) {
  wait(2s)
  expect tab.bounding_box(css("html")).y == 0.0
  expect starts_in_sight(tab, css("h1", text: "Grandpa's duffel"))
  expect tab.is_visible(css(".scoreboard h2")) and not tab.is_focused(css(".scoreboard h2"))
}

test "a slow reply leaves a voter on the mark that they've opened since, with their tick" {
  play(() => {
    family = long_ballots()
    ann = phone_of(family, 0)
    ann.set_network(:late_reply(5s))
    vote_on(ann, 1)
    open_mark(ann, 3)
    ann.click(true_story(3))
    top = ballot_top(ann)
    wait(10s)
    expect ann.is_visible("4. Mark 3") and ballot_top(ann) == top
    expect ann.has_text(css(".tale:has(:checked)"), "Di on 3")
    expect ann.texts(css("[role=tab]:has(svg)")) == ["2 , voted"]

    ann.click(button)
    check_saved(family, 0, 3)
    check_fresh_ballot(ann, 2)
  })
}

test "a vote that's refused or can't be sent says so in sight, on whichever mark is open" {
  set_time_limit(2m)
  play(() => {
    family = long_ballots()
    ed = phone_of(family, 4)
    (is_refused, moves_on) = (each(false, true), each(false, true))
    ed.set_network(if is_refused { :late_request(2s) } else { :offline })
    vote_on(ed, 0)
    if moves_on { open_mark(ed, 2) }
    if is_refused { vote_elsewhere(family, 4, 0) }
    wait(45s)
    why = if is_refused { "You've already voted on this mark." } else { "can't be reached" }
    expect starts_in_sight(ed, css("[role=alert], .form-error", showing: why))
  })
}

// ## Any run of votes

table Screen | width: Int | height: Int {
  phone      | 390        | 750
  small      | 320        | 568
  sideways   | 750        | 390
  laptop     | 1280       | 800
}

type Delay = request | reply

type Step =
  | open(Turn)
  | vote
  | vote_slowly(Delay)
  | vote_slowly_and_open(Delay, Turn)
  | vote_on_another_device(Turn)
  | someone_else_votes

test "however votes arrive, a voter keeps their ballot or is shown the top of the next" (
  screen: Screen,
  winters: Winters,
  is_longest: Bool,
  steps: [Step; 5],
) {
  set_time_limit(5m)
  play(() => {
    family = long_ballots(length: if is_longest { 600 } else { 130 }, winters: winters)
    ed = family.tab_of(4)
    ed.resize(screen.width, screen.height)
    (middle, marks) = (F64(screen.height) / 2.0, winters * 5)
    for step in steps {
      shown = shown_mark(ed)
      can_vote = owed(family, 4).has(shown)
      match step {
        :open(about) => open_mark(ed, about % marks)
        :vote | :vote_slowly(_) if can_vote => {
          if step is :vote_slowly(delay) { slow_down(ed, delay) }
          vote_on(ed, shown, height: middle)
          wait(10s)
          check_saved(family, 4, shown)
          check_came_up(family, ed, screen)
        }
        :vote_slowly_and_open(delay, about) if can_vote and about % marks != shown => {
          slow_down(ed, delay)
          vote_on(ed, shown, height: middle)
          open_mark(ed, about % marks)
          check_stays(ed, () => {})
          check_saved(family, 4, shown)
        }
        :vote_on_another_device(about) if owed(family, 4).has(about % marks) => {
          if about % marks != shown and owed(family, 4).size > 1 {
            check_stays(ed, () => vote_elsewhere(family, 4, about % marks))
          } else {
            ed.hover(css(".turnout"))
            vote_elsewhere(family, 4, about % marks)
            wait(10s)
            if shown_mark(ed) != shown { check_came_up(family, ed, screen) }
          }
        }
        :someone_else_votes if owed(family, 3).first() is some(about) => {
          check_stays(ed, () => vote_elsewhere(family, 3, about))
        }
        else => {}
      }
    }
  })
}

fn shown_mark(tab: BrowserTab) -> Turn {
  tab.texts(css("form strong"))[0].cut_last(' ').1?.to_int() else panic("it ends in its turn")
}

fn slow_down(tab: BrowserTab, delay: Delay) {
  tab.set_network(if delay is :request { :late_request(5s) } else { :late_reply(5s) })
}

fn check_came_up(family: Family, tab: BrowserTab, screen: Screen) {
  if owed(family, 4).first() is some(next) {
    check_fresh_ballot(tab, next, screen_height: F64(screen.height))
    expect tab.is_focused(css("form h3"))
  } else {
    check_votes_are_in(tab, screen_height: F64(screen.height))
  }
}

// Ticks a tale if that's allowed. `event`, and any reply that's on its way, must disturb nothing.
fn check_stays(tab: BrowserTab, event: fn()) {
  shown = shown_mark(tab)
  if tab.is_visible(button) { tab.click(true_story(shown)) }
  ticked = tab.texts(css(".tale:has(:checked) q"))
  (top, page_top) = (ballot_top(tab), tab.bounding_box(css("h1")).y)
  event()
  wait(10s)
  expect shown_mark(tab) == shown and tab.texts(css(".tale:has(:checked) q")) == ticked

  // If the heading loses a line, the browser holds either the ballot still or else the page.
  expect ballot_top(tab) == top or tab.bounding_box(css("h1")).y == page_top
}
