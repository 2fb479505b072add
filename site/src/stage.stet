// The parts that a coat's screen has in every phase.
import ../../share/direction
import ../../share/game { Turn, wearer_at }
import ../../src/coats { ShownCoat, WornMark }
import ../../src/telling { Telling }
import ./coat_picture { CoatPicture }
import ./mark_picture { MarkIcon, PlacedMark }
import ./wording

// The coat with its marks, and `children` beside it. `overlay` is drawn on the coat.
pub view Stage(coat: ShownCoat, ringed: Turn? = none, overlay: view(), children: view()) {
  <div class="stage">
    <aside>
      <CoatPicture cloth={coat.cloth}>
        for worn in coat.marks {
          <PlacedMark
            kind={worn.mark.kind}
            dye={worn.mark.dye}
            spot={worn.mark.spot}
            number={worn.turn + 1}
            is_ringed={ringed == worn.turn}
          />
        }
        overlay()
      </CoatPicture>
    </aside>
    <div class="stack">children()</div>
  </div>
}

pub view MarkTitle(coat: ShownCoat, worn: WornMark) {
  <span class="mark-title">
    <MarkIcon kind={worn.mark.kind} dye={worn.mark.dye}/>
    <span>
      <strong>"{worn.turn + 1}. {direction.contained(worn.mark.description)}"</strong>
      "\n"  // The quote of an unsent tale has this text without its styles.
      <small class="muted">
        "{wording.mark_summary(worn.mark)}, from {wording.wearer_name(coat, worn.turn)}"
      </small>
    </span>
  </span>
}

pub view MarkWithMyTale(coat: ShownCoat, worn: WornMark, my_tales: List<Telling>) {
  <article class="stack">
    <MarkTitle coat={coat} worn={worn}/>
    if my_tales.first_where(it => it.about == worn.turn) is some(mine) {
      <div class="tale">
        <small class="muted">
          if coat.my_seat == wearer_at(worn.turn) { "Your true story" } else { "Your invention" }
        </small>
        <p dir="auto">{direction.tale(mine.text)}</p>
      </div>
    }
  </article>
}
