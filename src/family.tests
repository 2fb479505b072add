// The family that the scenes play with. A helper whose name ends in `_call` sends nothing, but
// returns the call, so that a scene can have someone else send it, or race it against another.
import calls { ExportCall, Seen }
import codec
import test_tabs { BrowserTab }
import server/scenarios { TestClient }
import ../share/game { Phase, Seat, Turn, Winters, wearer_at }
import ../share/marks { Dye, Mark, MarkKind, Spot, TaleText }
import ./account { joined }
import ./attic { Share }
import ./coat { Coat, CoatName, Cousins }
import ./coats { NewCoat, ShownCoat }
import ./invitations
import ./lineup
import ./stragglers
import ./telling { Telling }
import ./turns { Wearing }
import ./voting

pub const names: List<Text> = ["Ann", "Bo", "Cy", "Di", "Ed"]

// The host is Gran, who doesn't wear the coat, unless a scene asks for another. `cousins` is in the
// order of wearing.
pub data Family { coat_id: Text, host: TestClient, cousins: List<TestClient> }

// ## Starting a coat

pub const duffel = NewCoat {
  name: "Grandpa's duffel",
  cloth: :camel,
  winters: 1,
  is_host_wearing: false,
}

// The host starts a coat, and the cousins take their places in this order.
pub fn gather(host: TestClient, cousins: List<TestClient>, wanted: NewCoat) -> Family {
  family = Family { coat_id: host.send(Server.coats.start(wanted)), host, cousins }
  code = family.coat().invitation
  for cousin in cousins { _ = cousin.send(Server.invitations.accept(code)) }
  family
}

pub fn gathered(
  count: Size = 5,
  winters: Winters = 1,
  surname: Str = "",
  coat_name: CoatName = duffel.name,
  has_attic: Bool = false,
) -> Family {
  (gran, cousins) = (joined("Gran", surname), names[..count].map(name => joined(name, surname)))
  gather(gran, cousins, NewCoat { ..duffel, name: coat_name, winters, has_attic })
}

pub fn handed_over(winters: Winters = 1, has_attic: Bool = false) -> Family {
  family = gathered(winters: winters, has_attic: has_attic)
  family.hand_over()
  family
}

// Here Gran wears the coat too, in Ed's place.
pub fn worn_by_gran() -> Family {
  gran = joined("Gran")
  family = gather(gran, names[..4].map(name => joined(name)) + [copy gran], duffel)
  family.hand_over()
  family
}

// Here Ann hosts the coat as well as wearing it first, and there's no Gran.
pub fn hosted_by_ann(has_attic: Bool = false) -> Family {
  cousins = names.map(name => joined(name))
  family = gather(cousins[0], cousins, NewCoat { ..duffel, is_host_wearing: true, has_attic })
  family.hand_over()
  family
}

// The same people hand over another coat, for one winter.
pub fn Family.next_coat(self, name: CoatName, has_attic: Bool = false) -> Family {
  family = gather(@host, @cousins, NewCoat { ..duffel, name, has_attic })
  family.hand_over()
  family
}

pub fn Family.hand_over(self) {
  @host.send(Server.lineup.hand_over(@coat_id, Seen.of(@cousin_ids())))
}

// ## Looking at it

pub fn Family.cousin_ids(self) -> List<Text> { @coat().cousins.map(cousin => cousin.id) }
pub fn Family.coat(self) -> ShownCoat { @host.send(Server.coats.one(@coat_id)) }
pub fn Family.address(self) -> Text { "/coats/{@coat_id}" }
pub fn Family.order(self) -> List<Text> { @coat().cousins.map(cousin => cousin.name) }
pub fn Family.tab_of(self, seat: Int) -> BrowserTab { @cousins[seat].open_tab(@address()) }
pub fn Family.host_tab(self) -> BrowserTab { @host.open_tab(@address()) }

// ## Taking turns

pub fn mark_of(turn: Turn) -> Mark {
  Mark {
    kind: MarkKind.all[turn % 6],
    dye: Dye.all[turn % 6],
    spot: Spot.all[turn],
    description: "Mark {turn}",
  }
}

// This explains the mark `about`, if any. A part that isn't given is numbered by the turn, as in
// "Fib 2", "Mark 2" and "Truth 2".
pub fn Family.wear_call(
  self,
  turn: Turn,
  about: Turn? = none,
  invention: Str? = none,
  mark: Mark? = none,
  story: Str? = none,
) -> ExportCall<()> {
  Server.turns.wear(@coat_id, Wearing {
    turn,
    invention: about.map(it => Telling { about: it, text: invention else "Fib {turn}" }),
    mark: mark else mark_of(turn),
    story: story else "Truth {turn}",
  })
}

pub fn Family.wear(
  self,
  turn: Turn,
  about: Turn? = none,
  invention: Str? = none,
  mark: Mark? = none,
  story: Str? = none,
) {
  @cousins[turn % 5].send(@wear_call(turn, about, invention, mark, story))
}

// Plays the first winter's turns. Bo and Cy explain Ann's mark, Di explains Bo's, and Ed Di's.
pub fn Family.wear_until(self, end: Turn) {
  explained: List<Turn?> = [none, 0, 0, 1, 3]
  for turn in 0..end { @wear(turn, about: explained[turn]) }
}

pub fn outgrown() -> Family {
  family = handed_over()
  family.wear_until(5)
  family
}

pub fn in_attic() -> Family {
  family = handed_over(has_attic: true)
  family.wear_until(5)
  family
}

// Plays every turn and then the attic, so that the first two marks have five tales each. `tale`
// gives what a cousin says about a mark.
pub fn Family.fill_ballots(self, tale: fn(Turn, Seat) -> Text) {
  for turn in 0..@coat().winters * 5 {
    seat = wearer_at(turn)
    about: Turn? = if turn == 0 { none } else if turn < 5 { 0 } else { turn - 1 }
    @wear(turn, about: about, invention: about.map(it => tale(it, seat)), story: tale(turn, seat))
  }

  for seat in [0, 2, 3, 4] {
    @cousins[seat].send(Server.attic.invent(@coat_id, Telling { about: 1, text: tale(1, seat) }))
  }

  for seat in 0..5 { @finish(seat) }
}

// ## The attic

// The invention says whose it is and what it's about, as in "Ann on 4".
pub fn Family.invent_call(self, seat: Int, about: Turn) -> ExportCall<()> {
  text = TaleText.of("{names[seat]} on {about}") else panic("that's short enough")
  Server.attic.invent(@coat_id, Telling { about, text })
}

pub fn Family.invent(self, seat: Int, marks: [Turn]) {
  for about in marks { @cousins[seat].send(@invent_call(seat, about)) }
}

pub fn Family.finish(self, seat: Int) { @cousins[seat].send(Server.attic.finish(@coat_id)) }

// The names of those who have finished in the attic.
pub fn Family.finished(self) -> List<Text> {
  @coat().cousins.filter(cousin => cousin.has_finished).map(cousin => cousin.name)
}

pub fn Family.shares(self) -> List<Share> {
  @cousins.map(cousin => cousin.send(Server.attic.my_share(@coat_id)))
}

// ## The vote

// How many tales each mark has on its ballot.
pub fn Family.tale_counts(self) -> List<Int> {
  @host.send(Server.voting.ballots(@coat_id)).map(ballot => ballot.choices.size)
}

// This votes for the tale that has this text.
pub fn Family.vote_call(self, text: Str) -> ExportCall<()> {
  for ballot in @host.send(Server.voting.ballots(@coat_id)) {
    choice = ballot.choices.first_where(it => it.text == text) else continue
    return Server.voting.cast(@coat_id, ballot.about, choice.ticket)
  }

  panic("nobody has told that tale")
}

pub fn Family.vote(self, voter: Int, text: Str) { @cousins[voter].send(@vote_call(text)) }

// What Ann, Bo, Cy, Di and Ed believe about each mark of the first winter.
const beliefs: List<List<Text>> = [
  ["", "Fib 2", "Truth 0", "Fib 2", "Fib 1"],
  ["Truth 1", "", "Fib 3", "Truth 1", "Truth 1"],
  ["Truth 2", "Truth 2", "", "Truth 2", "Truth 2"],
  ["Fib 4", "Fib 4", "Truth 3", "", "Truth 3"],
  ["Truth 4", "Truth 4", "Truth 4", "Truth 4", ""],
]

// Casts everyone's votes on the marks before `end`.
pub fn Family.vote_until(self, end: Turn) {
  for about in 0..end {
    for voter, text in beliefs[about] {
      if not text.is_empty() { @vote(voter, text) }
    }
  }
}

// ## Going on without someone

// This goes on from the phase that the coat is in now, or else `from` the one that a screen shows.
pub fn Family.go_on_call(self, from: Phase? = none) -> ExportCall<()> {
  Server.stragglers.go_on(@coat_id, Seen.of(from else @coat().phase))
}

// In each of these three, an hour passes, and then Gran goes on.
pub fn Family.skip_turn(self) {
  phase = @coat().phase
  expect phase is :wearing(_)
  @go_on_after_an_hour(phase)
}

pub fn Family.close_attic(self) { @go_on_after_an_hour(:attic) }
pub fn Family.close_vote(self) { @go_on_after_an_hour(:voting) }

fn Family.go_on_after_an_hour(self, from: Phase) {
  scenarios.move_clock(1h)
  @host.send(@go_on_call(from: from))
}

// ## Without a server

// The row that's saved for Gran's coat. It leaves the newer fields at their defaults, as the store
// does with a row from an earlier release.
pub fn saved_duffel(phase: Phase, cousins: Cousins = ["ann", "bo", "cy", "di", "ed"]) -> Coat {
  Coat {
    name: "Duffel",
    cloth: :camel,
    winters: 1,
    host_id: "gran",
    invitation: "code",
    cousins,
    phase,
    phase_began: Moment.epoch(),
  }
}

// ## Codes

// Whether these codes are all different, each has that many hex digits, and no digit is fixed.
pub fn look_random(codes: [Text], digits: Int) -> Bool {
  Set.of(codes).size == codes.size
    and codes.all(code => code.size == digits and codec.from_hex(code) is not none)
    and List.filled_by(digits, at => codes.any(code => code[at] != codes[0][at])).all(it => it)
}
