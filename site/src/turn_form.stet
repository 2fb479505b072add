// A cousin's turn with the coat. Their new mark shows on it as they choose.
import drafts
import editing { Draft }
import ../../share/game { Turn, cousin_count }
import ../../share/marks { Dye, Mark, MarkKind, Spot }
import ../../src/coats { ShownCoat }
import ../../src/telling { Telling }
import ../../src/turns { Wearing }
import ./form_parts { EnterGuard, Field }
import ./mark_picture { MarkIcon, PlacedMark }
import ./stage { Stage }
import ./tale_fields { InventionField, MarkPicker, TaleField }
import ./wording

pub view TurnForm(coat: ShownCoat, turn: Turn, my_tales: List<Telling>) {
  live open_marks =
    coat.marks.map(it => it.turn).filter(it => not my_tales.any(tale => tale.about == it))
  var draft = Draft<Wearing>.blank().preset((edit new) => {
    new.turn.set(turn)
    new.mark.kind.set(:stain)
    new.mark.dye.set(:berry)
    new.mark.spot.set(suggested_spot(coat))
  })

  <Stage coat={coat} ringed={@draft.invention.about.value()}>
    view overlay() {
      for free in free_spots(coat) if @draft.mark.spot.value() != free {
        <circle
          class="free-spot"
          role="presentation"
          cx={free.x}
          cy={free.y}
          r="16"
          on.click={@draft.mark.spot.set(free)}
        />
      }
      if @draft.mark.kind.value() is some(kind)
          and @draft.mark.dye.value() is some(dye)
          and @draft.mark.spot.value() is some(spot) {
        <PlacedMark kind={kind} dye={dye} spot={spot} number={turn + 1}/>
      }
    }
    <form edits={edit @draft} key={turn} on.submit={await Server.turns.wear(coat.id, form)}>
      <EnterGuard/>
      <drafts.Autosave name="turn {turn}"/>
      <div class="card stack">
        <h2>"It's your turn with the coat"</h2>
        <InventionFields coat={coat} open_marks={@open_marks} invention={edit @draft.invention}/>
      </div>
      <div class="card stack">
        <h2>"Now leave a mark of your own"</h2>
        <MarkFields spots={free_spots(coat)} mark={edit @draft.mark}/>
        <Field
          label="What will the others see?"
          value={edit @draft.mark.description}
          placeholder="A purple blot shaped like Italy"
          dir="auto"
          required
          autocomplete="off"
        />
        <TaleField
          label="How it really got there"
          value={edit @draft.story}
          placeholder="Make it sound too good to be true…"
        />
      </div>
      <div class="row">
        <button class="primary">{pass_on_label(coat, turn)}</button>
        <small class="muted">"Your tales stay secret until the vote, and can't be changed."</small>
      </div>
    </form>
  </Stage>
}

view InventionFields(coat: ShownCoat, open_marks: List<Turn>, edit invention: Draft<Telling?>) {
  if not coat.marks.is_empty() {
    <MarkPicker coat={coat} marks={coat.marks} open={open_marks} about={edit @invention.about}/>
  }
  if open_marks.is_empty() {
    <p class="muted">"There's no mark for you to explain, so go straight on to your own."</p>
  } else {
    <InventionField coat={coat} about={@invention.about.value()} text={edit @invention.text}/>
  }
}

view MarkFields(spots: List<Spot>, edit mark: Draft<Mark>) {
  <fieldset class="choices">
    <legend>"What is it?"</legend>
    for choice in MarkKind.all {
      <label>
        <input type="radio" name="kind" value={choice.name} checked={edit @mark.kind}/>
        if @mark.dye.value() is some(dye) { <MarkIcon kind={choice} dye={dye}/> }
        {choice.label}
      </label>
    }
  </fieldset>
  <fieldset class="choices">
    <legend>"What color?"</legend>
    for choice in Dye.all {
      <label>
        <input type="radio" name="dye" value={choice.name} checked={edit @mark.dye}/>
        <span class="swatch" style.background-color={choice.color}></span>
        {choice.label}
      </label>
    }
  </fieldset>
  <label>
    "Where?"
    <select aria-label="Where?" value={edit @mark.spot}>
      for choice in spots { <option value={choice.name}>{choice.label}</option> }
    </select>
    <small>"Or tap one of the chalk circles on the coat."</small>
  </label>
}

fn free_spots(coat: ShownCoat) -> List<Spot> {
  Spot.all.filter(spot => not coat.marks.any(worn => worn.mark.spot == spot))
}

// This hops about the coat, so that the marks spread out even if nobody chooses a place.
fn suggested_spot(coat: ShownCoat) -> Spot {
  spots = free_spots(coat)
  spots[(4 + coat.marks.size * 6) % spots.size]
}

fn pass_on_label(coat: ShownCoat, turn: Turn) -> Text {
  if turn + 1 >= coat.winters * cousin_count {
    return if coat.has_attic { "Take it to the attic" } else { "Outgrow the coat" }
  }

  "Hand it down to {wording.wearer_name(coat, turn + 1)}"
}
