// The family that the scenes play with.
import calls { Seen }
import test_tabs { BrowserTab }
import server/scenarios { TestClient }
import ../share/game { Turn, Winters }
import ../share/marks { Dye, Mark, MarkKind, Spot }
import ./account { joined }
import ./coats { NewCoat, ShownCoat }
import ./invitations
import ./lineup
import ./turns { Telling, Wearing }

pub const names: List<Text> = ["Ann", "Bo", "Cy", "Di", "Ed"]

// Gran hosts the coat, and doesn't wear it. `cousins` is in the order of `names`.
pub data Family { coat_id: Text, gran: TestClient, cousins: List<TestClient> }

pub fn gathered(count: Size = 5, winters: Winters = 1) -> Family {
  gran = joined("Gran")
  wanted = NewCoat { name: "Grandpa's duffel", cloth: :camel, winters, is_host_wearing: false }
  coat_id = gran.send(Server.coats.start(wanted))
  family = Family { coat_id, gran, cousins: names[..count].map(name => joined(name)) }
  code = family.coat().invitation
  for cousin in family.cousins { _ = cousin.send(Server.invitations.accept(code)) }
  family
}

pub fn handed_over(winters: Winters = 1) -> Family {
  family = gathered(winters: winters)
  family.hand_over()
  family
}

pub fn Family.hand_over(self) {
  @gran.send(Server.lineup.hand_over(@coat_id, Seen.of(@cousin_ids())))
}

pub fn Family.cousin_ids(self) -> List<Text> { @coat().cousins.map(cousin => cousin.id) }
pub fn Family.coat(self) -> ShownCoat { @gran.send(Server.coats.one(@coat_id)) }
pub fn Family.address(self) -> Text { "/coats/{@coat_id}" }
pub fn Family.order(self) -> List<Text> { @coat().cousins.map(cousin => cousin.name) }
pub fn Family.tab_of(self, seat: Int) -> BrowserTab { @cousins[seat].open_tab(@address()) }

// The texts are numbered by the turn on which they're written.
pub fn wearing(turn: Turn, about: Turn?) -> Wearing {
  mark = Mark {
    kind: MarkKind.all[turn % 6],
    dye: Dye.all[turn % 6],
    spot: Spot.all[turn],
    description: "Mark {turn}",
  }

  invention = about.map(it => Telling { about: it, text: "Fib {turn}" })
  Wearing { turn, invention, mark, story: "Truth {turn}" }
}

pub fn Family.wear(self, turn: Turn, about: Turn? = none) {
  @cousins[turn % 5].send(Server.turns.wear(@coat_id, wearing(turn, about)))
}

// Plays the first winter's turns. Bo and Cy explain Ann's mark, Di explains Bo's, and Ed Di's.
pub fn Family.wear_until(self, end: Turn) {
  explained: List<Turn?> = [none, 0, 0, 1, 3]
  for turn in 0..end { @wear(turn, about: explained[turn]) }
}
