// The order of wearing, which the host can rearrange.
import calls { Seen }
import icons { Icon }
import router
import extra/sortable { Sortable }
import widgets/dialog
import ../../share/game { cousin_count }
import ../../src/coats { Cousin, ShownCoat }
import ../../src/lineup
import ./names { CousinName }
import ./wording

pub view LineupCard(coat: ShownCoat) {
  <section class="card stack">
    <h2>"The order of wearing"</h2>
    if coat.is_host {
      <HostLineup coat={coat}/>
    } else {
      <p class="muted">
        "{coat.host} sets the order, and hands the coat over once there are five of you."
      </p>
      <ul class="lineup">
        for cousin in coat.cousins { <li><CousinName name={cousin.name}/></li> }
      </ul>
      <div><LeaveButton coat={coat}/></div>
    }
  </section>
}

view HostLineup(coat: ShownCoat) {
  // A move shows at once, and goes back if the server refuses it.
  live saved_order = coat.cousins.map(cousin => cousin.id)
  live order: List<Text> = Server.lineup.set_order.pending_for(coat.id)?.order else @saved_order
  live cousins = coat.cousins.sorted_by(cousin => @order.find(cousin.id) else cousin_count)

  <p class="muted">
    "Drag the cousins into order. The first inherits a clean coat, "
    if coat.has_attic {
      "so invents nothing on that turn, and makes up for it in the attic."
    } else {
      "so has no invention to score with in the first winter."
    }
  </p>
  if coat.cousins.is_empty() { <p class="empty">"Nobody has joined yet."</p> }
  <Sortable
    class="lineup"
    label="The order of wearing"
    items={@cousins}
    id={cousin => cousin.id}
    name={cousin => cousin.name}
    on.move={
      var ids = @cousins.map(cousin => cousin.id)
      value.apply(edit ids, id => id)
      Server.lineup.set_order(coat.id, ids)
    }
  >
    view row(cousin) {
      <CousinName name={cousin.name}/>
      <RemoveButton coat={coat} cousin={cousin}/>
    }
  </Sortable>
  <div class="row">
    <HandOverButton coat_id={coat.id} cousins={@cousins}/>
    <ThrowAwayButton coat={coat}/>
  </div>
}

view HandOverButton(coat_id: Text, cousins: List<Cousin>) {
  <button
    class="primary"
    disabled={cousins.size < cousin_count}
    on.click={
      // allow(unchecked-edit): The question spells out this very order.
      order = Seen.of(cousins.map(cousin => cousin.id))
      names = cousins.map(cousin => cousin.name).join(", then ")
      if await dialog.confirm(
        "Hand the coat over?",
        detail: "It goes to {names}. That can't be changed later.",
        accept: "Hand it over",
      ) {
        await Server.lineup.hand_over(coat_id, order)
      }
    }
  >
    "Start the first winter"
  </button>
}

view RemoveButton(coat: ShownCoat, cousin: Cousin) {
  live is_own_place = coat.my_seat is some(seat) and coat.cousins[seat].id == cousin.id

  <button
    class="ghost icon"
    aria-label="Remove {cousin.name}"
    on.click={
      var detail =
        "The invitation link will change, so send the new one to anyone who hasn't joined."
      if @is_own_place { detail.add(" {wording.hosts_wait(coat.has_attic)}") }
      if await dialog.confirm("Remove {cousin.name}?", detail: detail, accept: "Remove") {
        await Server.lineup.remove(coat.id, cousin.id)
      }
    }
  >
    <Icon name={icons.x}/>
  </button>
}

view ThrowAwayButton(coat: ShownCoat) {
  <button
    class="ghost end"
    on.click={
      if await dialog.confirm(
        "Throw {coat.name} away?",
        accept: "Throw it away",
        is_destructive: true,
      ) {
        await Server.lineup.throw_away(coat.id)
        router.replace("/")
      }
    }
  >
    "Throw the coat away"
  </button>
}

view LeaveButton(coat: ShownCoat) {
  <button
    on.click={
      if await dialog.confirm("Give up your place?", accept: "Give it up") {
        await Server.lineup.leave(coat.id)
        router.replace("/")
      }
    }
  >
    "Leave this coat"
  </button>
}
