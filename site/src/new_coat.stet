// The form in which a host starts a coat.
import router
import widgets/dialog
import ../../share/game { Cloth }
import ../../src/coats
import ./form_parts { Field }
import ./wording

pub view NewCoatDialog(on.close) {
  var has_attic = true

  <dialog.Dialog aria-label="A new coat" on.close={on.close()}>
    <h2>"A new coat"</h2>
    <form
      on.submit={
        // allow(unchecked-edit): This only adds a coat, and the cloth that's ticked is a suggestion.
        id = await Server.coats.start(form)
        router.push("/coats/{id}")
      }
    >
      <Field
        label="What's it called?"
        name="name"
        placeholder="Grandpa's duffel"
        dir="auto"
        required
        autofocus
        autocomplete="off"
      />
      <fieldset class="choices">
        <legend>"Cloth"</legend>
        for cloth in Cloth.all {
          <label>
            <input type="radio" name="cloth" value={cloth.name} checked={cloth is :camel}/>
            <span class="swatch" style.background-color={cloth.color}></span>
            {cloth.label}
          </label>
        }
      </fieldset>
      <label>
        "When is it outgrown?"
        <select name="winters" value="1">
          <option value="1">"After one winter: a turn each"</option>
          <option value="2">"After two winters: two turns each"</option>
          <option value="3">"After three winters: three turns each"</option>
        </select>
      </label>
      <div>
        <label>
          <input
            type="checkbox"
            name="has_attic"
            aria-describedby="about-attic"
            checked={edit @has_attic}
          />
          "Take it to the attic"
        </label>
        <small id="about-attic" class="muted">
          "One more round before the vote, in which everyone invents at once."
        </small>
      </div>
      <div>
        <label>
          <input type="checkbox" name="is_host_wearing" aria-describedby="hosts-wait" checked/>
          "I'm one of the five cousins"
        </label>
        <small id="hosts-wait" class="muted">{wording.hosts_wait(@has_attic)}</small>
      </div>
      <footer>
        <button type="button" on.click={on.close()}>"Cancel"</button>
        <button class="primary">"Hang it up"</button>
      </footer>
    </form>
  </dialog.Dialog>
}
