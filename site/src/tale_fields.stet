// The fields that are in both a turn's form and the attic's.
import editing { Draft }
import ../../share/game { Turn }
import ../../share/marks { TaleText }
import ../../src/coats { ShownCoat, WornMark }
import ./stage { MarkTitle }
import ./wording

pub view TaleField(label: Str, ...textarea) {
  <div><label>{label} <textarea rows="3" dir="auto" required ...></textarea></label></div>
}

// Lists `marks`, of which only those in `open` can be picked.
pub view MarkPicker(
  coat: ShownCoat,
  marks: List<WornMark>,
  open: List<Turn>,
  edit about: Draft<Turn>,
) {
  <fieldset class="options">
    <legend>"Pick a mark to explain"</legend>
    for worn in marks {
      <label>
        <input
          type="radio"
          name="about"
          value={worn.turn}
          checked={edit @about}
          disabled={not open.has(worn.turn)}
          required
        />
        <MarkTitle coat={coat} worn={worn}/>
      </label>
    }
  </fieldset>
}

// `about` is the mark that has been picked, if any.
pub view InventionField(coat: ShownCoat, about: Turn?, edit text: Draft<TaleText>) {
  maker = about.map(it => wording.wearer_name(coat, it)) else "your cousin"

  <TaleField
    label="Invent how it got there"
    value={edit @text}
    placeholder="Tell it as {maker} would. Everyone who believes it earns you a point."
  />
}
