// The round before the vote, in which everyone invents at once.
import drafts
import editing { Draft }
import widgets/dialog
import ../../src/attic { Share }
import ../../src/coats { ShownCoat }
import ../../src/telling { Telling }
import ./form_parts { EnterGuard }
import ./stage { MarksCard, Stage, Turnout }
import ./tale_fields { InventionField, MarkPicker }

pub view Attic(coat: ShownCoat, my_tales: List<Telling>) {
  live share = Server.attic.my_share(coat.id)

  if coat.my_seat is some(seat) and not coat.cousins[seat].has_finished {
    if @share is some(share) {
      <Inventing coat={coat} share={share} my_tales={my_tales}/>
    }
  } else {
    <Stage coat={coat}>
      <section class="card stack">
        if coat.my_seat is none {
          <h2>"The coat is in the attic"</h2>
        } else {
          <h2>"You've finished in the attic"</h2>
        }
        <p class="muted">
          "The cousins are inventing. Everyone's tales stay secret until the vote."
        </p>
      </section>
      <WhoHasFinished coat={coat}/>
      <MarksCard heading="The marks" coat={coat} marks={coat.marks} my_tales={my_tales}/>
    </Stage>
  }
}

view Inventing(coat: ShownCoat, share: Share, my_tales: List<Telling>) {
  var draft = Draft<Telling>.blank()
  live offered = coat.marks.filter(worn => share.marks.has(worn.turn))
  live told = coat.marks.filter(worn => my_tales.any(tale => tale.about == worn.turn))

  <Stage coat={coat} ringed={@draft.about.value()}>
    <form
      edits={edit @draft}
      key={coat.id}
      on.submit={
        await Server.attic.invent(coat.id, form)
        form.reset()
      }
    >
      <EnterGuard/>
      <drafts.Autosave name="attic"/>
      <div class="card stack">
        <h2>"The coat is in the attic"</h2>
        <p class="muted">"It's outgrown, and now all five of you invent at once."</p>
        <p role="status">
          "You can write "
          <strong>{share.left.with_noun("more invention", "more inventions")}</strong>
          " before the vote."
        </p>
        <MarkPicker coat={coat} marks={@offered} open={share.marks} about={edit @draft.about}/>
        <InventionField coat={coat} about={@draft.about.value()} text={edit @draft.text}/>
        <div class="row attic-buttons">
          <button class="primary">"Send this invention"</button>
          <FinishButton coat_id={coat.id}/>
        </div>
        <small class="muted">"Your tales stay secret until the vote, and can't be changed."</small>
      </div>
    </form>
    if not @told.is_empty() {
      <MarksCard heading="Your tales" coat={coat} marks={@told} my_tales={my_tales}/>
    }
    <WhoHasFinished coat={coat}/>
  </Stage>
}

view FinishButton(coat_id: Text) {
  <button
    type="button"
    on.click={
      if await dialog.confirm(
        "Finish in the attic?",
        detail: "You can't write any more after this, and an invention that you haven't sent won't count.",
        accept: "Finish",
      ) {
        await Server.attic.finish(coat_id)
      }
    }
  >
    "That's all from me"
  </button>
}

view WhoHasFinished(coat: ShownCoat) {
  <Turnout heading="The vote opens when everyone has finished" coat={coat}>
    view status(cousin) {
      if cousin.has_finished {
        <span class="badge success">"Finished"</span>
      } else {
        <span class="badge">"Not yet"</span>
      }
    }
  </Turnout>
}
