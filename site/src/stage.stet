// The parts of a coat's screen that several of its phases share.
import ../../share/direction
import ../../share/game { Turn, wearer_at }
import ../../src/coats { Cousin, ShownCoat, WornMark }
import ../../src/telling { Telling }
import ./coat_picture { CoatPicture }
import ./mark_picture { MarkIcon, PlacedMark }
import ./names { CousinName }
import ./wording

// The coat with its marks, and `children` beside it. `overlay` is drawn on the coat.
pub view Stage(coat: ShownCoat, ringed: Turn? = none, overlay: view(), children: view()) {
  <div class="stage">
    <aside>
      <CoatPicture cloth={coat.cloth}>
        for worn in coat.marks {
          <PlacedMark
            kind={worn.mark.kind}
            dye={worn.mark.dye}
            spot={worn.mark.spot}
            number={worn.turn + 1}
            is_ringed={ringed == worn.turn}
          />
        }
        overlay()
      </CoatPicture>
    </aside>
    <div class="stack">children()</div>
  </div>
}

pub view MarkTitle(coat: ShownCoat, worn: WornMark) {
  <span class="mark-title">
    <MarkIcon kind={worn.mark.kind} dye={worn.mark.dye}/>
    <span>
      <strong>"{worn.turn + 1}. {direction.contained(worn.mark.description)}"</strong>
      "\n"  // The quote of an unsent tale has this text without its styles.
      <small class="muted">
        "{wording.mark_summary(worn.mark)}, from {wording.wearer_name(coat, worn.turn)}"
      </small>
    </span>
  </span>
}

// Every tale is shown through this, so that it runs from its first letter and turns nothing else
// round. That takes both an element with a direction of its own, and text that can't force one.
pub view TaleWords(text: Str, is_quoted: Bool = false) {
  words = direction.tale(text)

  if is_quoted { <q dir="auto">{words}</q> } else { <p dir="auto">{words}</p> }
}

// These marks, each with what the user has told of it.
pub view MarksCard(heading: Str, coat: ShownCoat, marks: List<WornMark>, my_tales: List<Telling>) {
  <section class="card stack">
    <h2>{heading}</h2>
    if coat.marks.is_empty() { <p class="muted">"Not a mark on it. That won't last."</p> }
    for worn in marks {
      <MarkWithMyTale coat={coat} worn={worn} my_tales={my_tales}/>
    }
  </section>
}

view MarkWithMyTale(coat: ShownCoat, worn: WornMark, my_tales: List<Telling>) {
  <article class="stack">
    <MarkTitle coat={coat} worn={worn}/>
    if my_tales.first_where(it => it.about == worn.turn) is some(mine) {
      <div class="tale">
        <small class="muted">
          if coat.my_seat == wearer_at(worn.turn) { "Your true story" } else { "Your invention" }
        </small>
        <TaleWords text={mine.text}/>
      </div>
    }
  </article>
}

// Who the coat is still waiting for. `status` draws each cousin's badge.
pub view Turnout(heading: Str, coat: ShownCoat, status: view(Cousin)) {
  <section class="card stack">
    <h3>{heading}</h3>
    <ul class="list turnout">
      for cousin in coat.cousins { <li><CousinName name={cousin.name}/>status(cousin)</li> }
    </ul>
  </section>
}
