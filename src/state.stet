// What the server saves, and the rules that it follows. Rows are held in memory, and each change is
// synced to a log on disk before the reply is sent.
import server/members
import server/private_rows { Private }
import server/saved_state
import server/store
import ../share/game { Seat, Turn, Winters, inventions_per_winter, seats, wearer_at }
import ../share/marks { Mark }
import ./attic_rules
import ./coat { Coat }
import ./coat_rules
import ./roles { Role }
import ./tale { CousinKey, MarkKey, Tale, Vote }
import ./turn_rules
import ./vote_rules

// A form shows the message that follows each `where`.
pub type UserName = Text
  where not it.is_blank() and it.char_count() <= 100, "Enter a name of up to 100 characters."

pub data CoatIndexes { person: store.Index<Text>, invitation: store.Index<Text> }

pub CoatIndexes is store.Indexes<Text, Coat> {
  fn add_keys(edit self, _id: Text, coat: Coat) {
    claim every code: Text {
      @invitation.has(code) == ((old @invitation).has(code) or code == coat.invitation)
    }

    claim every id: Text {
      @person.has(id) == ((old @person).has(id) or coat.includes(id))
    }

    @invitation.add_unique(coat.invitation)
    for person_id in coat.people() { @person.add(person_id) }
  }
}

// Each place on a coat holds one mark.
pub data MarkIndexes { spot: store.Index<(Text, Text)> }

pub MarkIndexes is store.Indexes<MarkKey, Mark> {
  fn add_keys(edit self, key: MarkKey, mark: Mark) {
    @spot.add_unique((key.0, Text(mark.spot.name)))
  }
}

pub type State {
  // By user id. Show these to others, and not email addresses.
  pub names: store.Table<Text, UserName> = store.Table(),
  pub coats: store.Table<Text, Coat, store.InMemory, CoatIndexes> = store.Table(),  // by id
  pub marks: store.Table<MarkKey, Mark, store.InMemory, MarkIndexes> = store.Table(),
  pub tales: store.Table<CousinKey, Private<Tale>> = store.Table(),
  pub votes: store.Table<CousinKey, Private<Vote>> = store.Table(),
}

pub State is store.Tables

// Claims look inside the private rows with these, which code can't call.
pub spec fn State.saved_tale(self, key: CousinKey) -> Tale? {
  stored = try @tales.row(key)
  stored.read(private_rows.read_as(stored.owner))
}

pub spec fn State.saved_tales(self, coat_id: Str, about: Turn) -> [Tale] {
  seats.filter_map(teller => @saved_tale((coat_id, about, teller)))
}

pub spec fn State.saved_vote(self, key: CousinKey) -> Vote? {
  stored = try @votes.row(key)
  stored.read(private_rows.read_as(stored.owner))
}

// The rules and the mutations both call these helpers, and would agree even if one were wrong. So
// the helpers' own claims spell out what they mean.

// The turns that have left a mark on this coat, in order.
pub fn State.marked_turns(self, coat_id: Str) -> List<Turn> {
  claim every turn: Turn { result.has(turn) == @marks.has((coat_id, turn)) }
  claim every i in 1..result.size { result[i - 1] < result[i] }

  @marks.all().under(coat_id).keys().map(key => key.1)
}

pub fn State.has_marks(self, coat_id: Str) -> Bool {
  claim result == any turn: Turn { @marks.has((coat_id, turn)) }

  not @marked_turns(coat_id).is_empty()
}

// What a mark is to one cousin. Only another cousin's can be explained or unexplained.
type MarkStatus = own | explained | unexplained

fn State.mark_status(self, coat_id: Str, about: Turn, seat: Seat) -> MarkStatus {
  if wearer_at(about) == seat { return :own }
  if @tales.has((coat_id, about, seat)) { :explained } else { :unexplained }
}

// Whether the cousin who wears the coat on `turn` may invent a tale about that mark.
pub fn State.may_explain(self, coat_id: Str, turn: Turn, about: Turn) -> Bool {
  spec is_earlier_mark = about < turn and @marks.row((coat_id, about)) is not none
  spec is_their_own = about % 5 == turn % 5
  spec is_explained = @tales.row((coat_id, about, turn % 5)) is not none
  claim result == (is_earlier_mark and not is_their_own and not is_explained)

  about < turn
    and @marks.has((coat_id, about))
    and @mark_status(coat_id, about, wearer_at(turn)) is :unexplained
}

pub fn State.owes_invention(self, coat_id: Str, turn: Turn) -> Bool {
  claim result == any earlier in 0..turn { @may_explain(coat_id, turn, earlier) }

  for about in 0..turn {
    if @may_explain(coat_id, turn, about) { return true }
  }

  false
}

// The other cousins' marks that this one hasn't explained, in order.
pub fn State.unexplained_marks(self, coat_id: Str, seat: Seat) -> List<Turn> {
  claim every about: Turn {
    result.has(about)
      == (@marks.has((coat_id, about))
        and about % 5 != seat
        and not @tales.has((coat_id, about, seat)))
  }

  @marked_turns(coat_id).filter(about => @mark_status(coat_id, about, seat) is :unexplained)
}

// This counts those from the cousin's turns, and those from the attic.
pub fn State.invention_count(self, coat_id: Str, seat: Seat) -> Int {
  claim result == @marked_turns(coat_id).count(about => {
    about % 5 != seat and @tales.row((coat_id, about, seat)) is not none
  })

  @marked_turns(coat_id).count(about => @mark_status(coat_id, about, seat) is :explained)
}

// It takes both a part of their share and a mark to write one.
pub fn State.inventions_left(self, coat_id: Str, winters: Winters, seat: Seat) -> Int {
  claim (result > 0)
    == (@invention_count(coat_id, seat) < 3 * winters
      and any about: Turn { @unexplained_marks(coat_id, seat).has(about) })

  share_left = winters * inventions_per_winter - @invention_count(coat_id, seat)
  min(share_left, @unexplained_marks(coat_id, seat).size)
}

pub fn State.owes_vote(self, coat_id: Str, about: Turn, voter: Seat) -> Bool {
  wearer_at(about) != voter and not @votes.has((coat_id, about, voter))
}

// Each mark gets a vote from everyone but the cousin who left it.
pub fn State.has_every_vote(self, coat_id: Str) -> Bool {
  claim result == every about: Turn {
    every voter: Seat {
      if @marks.has((coat_id, about)) and voter != about % 5 { @votes.has((coat_id, about, voter)) }
    }
  }

  @marked_turns(coat_id).all(about => not seats.any(voter => @owes_vote(coat_id, about, voter)))
}

pub const database = saved_state.Database<State>.new()

// Users sign in with an email address that they've shown is theirs. Their session is in a cookie.
pub const store_options: saved_state.Options = saved_state.Options {
  members: members.Options {
    token_transport: :cookie,
    names: :confirmed_emails,
    // So that an admin who leaves can be removed by another. Any admin can then demote or disable
    // the rest.
    top_role: Role.admin.rank(),
  },
}

pub State is saved_state.Stored {
  keeps_members = true
  keeps_jobs = true
  staff_role = Role.staff.rank()  // The lowest rank for an export that takes `Staff`.

  // This runs after every change, whichever mutation, job or sign-up made it. If a rule is broken,
  // nothing is saved.
  fn rules(before: State, after: State, edit tx: saved_state.Tx) {
    // A new table won't compile until it's listed here, so that its rules aren't forgotten.
    State { names, coats: _, marks, tales, votes } = after

    only_own_name = names.all_changes(before.names, (member_id, _, _) => member_id == tx.user_id)
    tx.guard_rule(
      "only staff can set someone else's name",
      only_own_name or tx.role >= Role.staff.rank(),
    )

    is_unchanged = marks.all_old_rows(before.marks, _ => false)
      and tales.all_old_rows(before.tales, _ => false)
      and votes.all_old_rows(before.votes, _ => false)
    kept_history = tx.keeps_rule("nothing is changed or taken back", is_unchanged)
    proved require kept_history

    coat_rules.keep(before, after, edit tx)
    turn_rules.keep(before, after, edit tx)
    attic_rules.keep(before, after, edit tx)
    vote_rules.keep(before, after, edit tx)
  }
}
