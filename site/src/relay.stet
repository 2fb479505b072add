// A coat that's going from cousin to cousin. Everyone sees the order, and all but its wearer wait.
import widgets/relative_time { RelativeTime }
import ../../share/game { Turn, cousin_count, wearer_at }
import ../../src/coats { ShownCoat }
import ../../src/telling { Telling }
import ./names { Initials }
import ./stage { MarksCard, Stage }
import ./wording

pub view Relay(coat: ShownCoat, turn: Turn) {
  <div class="relay">
    if coat.winters > 1 {
      <span class="badge">"Winter {turn / cousin_count + 1} of {coat.winters}"</span>
    }
    <ol aria-label="The order of wearing">
      for seat, cousin in coat.cousins {
        <li aria-current={if seat == wearer_at(turn) { "step" }}>
          <Initials name={cousin.name}/><b>{cousin.name}</b>
        </li>
      }
    </ol>
  </div>
}

pub view Waiting(coat: ShownCoat, turn: Turn, my_tales: List<Telling>) {
  <Stage coat={coat}>
    <section class="card stack">
      <h2>"{wording.wearer_name(coat, turn)} has the coat"</h2>
      <p class="muted">
        "Handed down "
        <RelativeTime at={coat.phase_began} is_past/>
        if coat.has_attic {
          ". Everyone's tales stay secret until it has been to the attic."
        } else {
          ". Everyone's tales stay secret until it's outgrown."
        }
      </p>
    </section>
    <MarksCard heading="The marks so far" coat={coat} marks={coat.marks} my_tales={my_tales}/>
  </Stage>
}
