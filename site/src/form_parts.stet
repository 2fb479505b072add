// The parts that any of the page's forms may use.

// An input and its label. If what's typed is refused, Stet puts the reason after the label, inside
// the div.
pub view Field(label: Str, ...input) {<div><label>{label} <input .../></label></div>}

// Put this first in a form. Enter in a field or on a choice presses a form's first button, so that
// one does nothing. It isn't `hidden`, since some browsers would then pass over it.
pub view EnterGuard() {
  // allow(a11y): Nobody can see, hear or focus it, so it needs no label.
  <button class="sr-only" tabindex="-1" aria-hidden="true" on.click.prevent={}></button>
}
