// A cousin's turn with the coat. Their new mark shows on it as they choose.
import form_state
import ../../share/game { Turn, cousin_count }
import ../../share/marks { Dye, Mark, MarkKind, Spot, TaleText }
import ../../src/coats { ShownCoat }
import ../../src/turns { Telling, Wearing }
import ./layout { Field }
import ./mark_picture { MarkIcon, PlacedMark }
import ./stage { MarkTitle, Stage }
import ./wording

pub view TurnForm(coat: ShownCoat, turn: Turn, my_tales: List<Telling>) {
  live open_marks =
    coat.marks.map(it => it.turn).filter(it => not my_tales.any(tale => tale.about == it))
  var about: Turn? = none
  var kind = MarkKind.stain
  var dye = Dye.berry
  var spot = suggested_spot(coat)

  <Stage coat={coat} ringed={@about}>
    view overlay() {
      // A tap goes through the form's field, or else a reload wouldn't put the typing back.
      for free in free_spots(coat) if free != @spot {
        <circle
          class="free-spot"
          role="presentation"
          cx={free.x}
          cy={free.y}
          r="16"
          on.click={await form_state.enter("turn", "spot", free.name)}
        />
      }
      <PlacedMark kind={@kind} dye={@dye} spot={@spot} number={turn + 1}/>
    }
    // allow(unchecked-edit): This only adds a mark, and its first choices are suggestions.
    <form id="turn" key={turn} on.submit={await pass_on(coat.id, turn, form)}>
      <div class="card stack">
        <h2>"It's your turn with the coat"</h2>
        <InventionFields coat={coat} open_marks={@open_marks} about={edit @about}/>
      </div>
      <div class="card stack">
        <h2>"Now leave a mark of your own"</h2>
        <MarkFields spots={free_spots(coat)} kind={edit @kind} dye={edit @dye} spot={edit @spot}/>
        <Field
          label="What will the others see?"
          name="description"
          placeholder="A purple blot shaped like Italy"
          required
          autocomplete="off"
        />
        <TaleField
          label="How it really got there"
          name="story"
          placeholder="Make it sound too good to be true…"
        />
      </div>
      <div class="row">
        <button class="primary">{pass_on_label(coat, turn)}</button>
        <small class="muted">"Your tales stay secret until the vote, and can't be changed."</small>
      </div>
    </form>
  </Stage>
}

view InventionFields(coat: ShownCoat, open_marks: List<Turn>, edit about: Turn?) {
  if not coat.marks.is_empty() {
    <fieldset class="options">
      <legend>"Pick a mark to explain"</legend>
      for worn in coat.marks {
        <label>
          <input
            type="radio"
            name="about"
            value={worn.turn}
            checked={@about == worn.turn}
            on.change={@about = worn.turn}
            disabled={not open_marks.has(worn.turn)}
            required
          />
          <MarkTitle coat={coat} worn={worn}/>
        </label>
      }
    </fieldset>
  }
  if open_marks.is_empty() {
    <p class="muted">"There's no mark for you to explain, so go straight on to your own."</p>
  } else {
    maker = @about.map(it => wording.wearer_name(coat, it)) else "your cousin"
    <TaleField
      label="Invent how it got there"
      name="invention"
      placeholder="Tell it as {maker} would. Everyone who believes it earns you a point."
    />
  }
}

view MarkFields(spots: List<Spot>, edit kind: MarkKind, edit dye: Dye, edit spot: Spot) {
  <fieldset class="choices">
    <legend>"What is it?"</legend>
    for choice in MarkKind.all {
      <label>
        <input
          type="radio"
          name="kind"
          value={choice.name}
          checked={@kind == choice}
          on.change={@kind = choice}
        />
        <MarkIcon kind={choice} dye={@dye}/>
        {choice.label}
      </label>
    }
  </fieldset>
  <fieldset class="choices">
    <legend>"What color?"</legend>
    for choice in Dye.all {
      <label>
        <input
          type="radio"
          name="dye"
          value={choice.name}
          checked={@dye == choice}
          on.change={@dye = choice}
        />
        <span class="swatch" style.background-color={choice.color}></span>
        {choice.label}
      </label>
    }
  </fieldset>
  <label>
    "Where?"
    <select name="spot" aria-label="Where?" value={edit @spot}>
      for choice in spots { <option value={choice.name}>{choice.label}</option> }
    </select>
    <small>"Or tap one of the chalk circles on the coat."</small>
  </label>
}

view TaleField(label: Str, ...textarea) {
  <div><label>{label} <textarea rows="3" required ...></textarea></label></div>
}

fn pass_on(
  coat_id: Str,
  turn: Turn,
  about: Turn?,
  invention: TaleText?,
  mark: Mark,
  story: TaleText,
) {
  wearing = Wearing { turn, invention: telling(about, invention), mark, story }
  await Server.turns.wear(coat_id, wearing)
}

fn telling(about: Turn?, text: TaleText?) -> Telling? {
  Telling { about: try about, text: try text }
}

fn free_spots(coat: ShownCoat) -> List<Spot> {
  Spot.all.filter(spot => not coat.marks.any(worn => worn.mark.spot == spot))
}

// This hops about the coat, so that the marks spread out even if nobody chooses a place.
fn suggested_spot(coat: ShownCoat) -> Spot {
  spots = free_spots(coat)
  spots[(4 + coat.marks.size * 6) % spots.size]
}

fn pass_on_label(coat: ShownCoat, turn: Turn) -> Text {
  if turn + 1 >= coat.winters * cousin_count { return "Outgrow the coat" }
  "Hand it down to {wording.wearer_name(coat, turn + 1)}"
}
