// What a turn's form and the attic's share.
import editing { Draft }
import ../../share/game { Turn }
import ../../share/marks { TaleText }
import ../../src/coats { ShownCoat }
import ./wording

pub view TaleField(label: Str, ...textarea) {
  <div><label>{label} <textarea rows="3" dir="auto" required ...></textarea></label></div>
}

// `about` is the mark that has been picked, if any.
pub view InventionField(coat: ShownCoat, about: Turn?, edit text: Draft<TaleText>) {
  maker = about.map(it => wording.wearer_name(coat, it)) else "your cousin"

  <TaleField
    label="Invent how it got there"
    value={edit @text}
    placeholder="Tell it as {maker} would. Everyone who believes it earns you a point."
  />
}
