// The round before the vote, in which everyone invents at once.
import ../../src/coats { ShownCoat }
import ../../src/turns { Telling }
import ./stage { MarkWithMyTale, Stage }

pub view Attic(coat: ShownCoat, my_tales: List<Telling>) {
  <Stage coat={coat}>
    <section class="card stack">
      <h2>"The coat is in the attic"</h2>
      <p class="muted">"The cousins are inventing. Everyone's tales stay secret until the vote."</p>
    </section>
    <section class="card stack">
      <h2>"The marks"</h2>
      for worn in coat.marks { <MarkWithMyTale coat={coat} worn={worn} my_tales={my_tales}/> }
    </section>
  </Stage>
}
