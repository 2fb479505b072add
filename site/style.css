@import "stet/look";

@palette { color: #9c3d2e; gray: warm }

:root {
  --font-size: 16px;
  --font-heading: "Iowan Old Style", "Palatino Linotype", Palatino, Georgia, serif;
  --background: light-dark(#faf5ea, #1c1815);
  --card: light-dark(#fffdf8, #27211d);
  --linen: light-dark(#f0e6d1, #322a23);
  --thread: light-dark(#bfa985, #6b5a45);
}

body { overflow-wrap: anywhere }
h2, h3 { font-family: var(--font-heading) }
h1 { font-size: 2.1rem }
h2 { font-size: 1.4rem }
h3 { font-size: 1.15rem }
.brand { font-family: var(--font-heading); font-size: 1.15rem; white-space: nowrap }
.shell > header > .row { flex-wrap: nowrap; gap: 0 }
.shell > header .wide-only { max-width: 16rem; overflow: hidden; text-overflow: ellipsis }
main .row > button { max-width: 100%; white-space: normal }
.lead { font: 1.25rem/1.45 var(--font-heading); color: var(--muted-foreground) }

/* Signing in */
.welcome { display: grid; grid-template-columns: minmax(0, 26rem) minmax(0, 28rem); gap: 4rem; place-content: center; align-items: center }
.welcome h1 { font-size: clamp(2.2rem, 5vw, 3rem) }
.sign-in { width: 100% }
.signed-out { visibility: hidden }
.sign-in-again { width: 26rem; border: 0; background: none; box-shadow: none }
.sign-in-again[open] { display: grid; gap: 1rem }
.sign-in-again > .row { order: -1 }
.sign-in-again::backdrop { background: var(--background) }
fieldset[name=code] { display: contents }

.how-to-play { display: grid; grid-template-columns: repeat(auto-fit, minmax(14rem, 1fr)); gap: 1.5rem 2.5rem; margin-top: 2rem; padding: 1.5rem 0 0; border-top: 2px dashed var(--thread); list-style: none; color: var(--muted-foreground) }
.how-to-play h3 { margin-bottom: .25rem; color: var(--foreground) }
.how-to-play h3::before { content: counter(list-item) ". "; color: var(--primary-text) }
@media (48rem < width < 70rem) { .how-to-play { grid-template-columns: 1fr 1fr } }

/* The rack of someone's coats */
.rack { display: grid; grid-template-columns: repeat(auto-fill, minmax(min(21rem, 100%), 1fr)); gap: 1rem; padding: 0; list-style: none }
.rack a { display: grid; grid-template-columns: 7rem minmax(0, 1fr); gap: 1rem; align-items: center; height: 100%; color: inherit; text-decoration: none }
.rack a:hover { border-color: var(--primary) }
.rack .stack { --gap: .4rem; align-items: start; justify-items: start }
.rack .badge.primary { white-space: normal }
.rack .scores { display: flex; flex-wrap: wrap; justify-content: space-between; gap: .2rem 1rem; grid-column: 1 / -1; padding-top: .75rem; border-top: 2px dashed var(--thread) }
.rack .scores p { margin: 0 }
.rack a:has(.scores) { align-content: start }

/* A coat, beside whatever there is to do with it */
.stage { display: grid; grid-template-columns: minmax(0, 5fr) minmax(0, 7fr); gap: 2.5rem; align-items: start }
.stage > aside { position: sticky; top: 5rem; padding: 1.5rem; border-radius: 1rem; background: var(--linen); outline: 2px dashed var(--thread); outline-offset: -.6rem }
.stage > .stack { gap: 1.5rem }
.stage :is(fieldset, label) { max-width: none }

/* The order of wearing */
.lineup { display: grid; gap: .4rem; padding: 0; list-style: none; counter-reset: seat }
.lineup > li { display: flex; align-items: center; gap: .5rem; padding: .4rem .75rem; border-radius: var(--radius); background: var(--background); counter-increment: seat }
.cousin { display: flex; flex: 1; align-items: center; gap: .6rem }
.lineup .cousin::before { content: counter(seat); font: 1.15rem var(--font-heading); color: var(--primary-text) }

.relay { display: flex; flex-wrap: wrap; align-items: center; gap: .5rem 1rem }
.relay ol { display: flex; flex: 1 1 20rem; justify-content: space-between; min-width: 0; padding: 0; list-style: none; background: repeating-linear-gradient(90deg, var(--thread) 0 6px, transparent 0 11px) center / 100% 2px no-repeat }
.relay li { display: flex; align-items: center; gap: .5rem; min-width: 0; margin: 0; padding: .3rem .8rem .3rem .3rem; border-radius: 2rem; background: var(--background) }
.relay b { overflow: hidden; text-overflow: ellipsis; white-space: nowrap }
.relay [aria-current] { background: var(--primary); color: var(--primary-foreground) }
.straggler { padding: .6rem 1rem; border: 2px dashed var(--thread); border-radius: var(--radius); background: var(--card) }

/* Marks and their tales */
.mark-title { display: flex; align-items: center; gap: .75rem; font-weight: normal }
.mark-title strong { display: block; font: 600 1.15rem/1.3 var(--font-heading) }
.tale { display: grid; gap: .35rem; padding: .75rem 1rem; border: 1px solid var(--border); border-radius: var(--radius); background: var(--background) }
.tale p, .tale q, textarea { font: 1.1rem/1.45 var(--font-heading) }
.tale p, .tale q { white-space: pre-line }
textarea { unicode-bidi: isolate } /* or each of its lines would have a direction of its own */
.draft dd { unicode-bidi: plaintext } /* Stet quotes an unsent tale a line at a time, with no `dir` */

/* The vote */
[role=tablist] { flex-wrap: wrap; row-gap: 0 }
[role=tab] { justify-content: center; min-width: 2.25rem }
#vote-heading, #verdict { scroll-margin-top: 5rem } /* to clear the header */
#ballot-title { scroll-margin-top: 7.5rem; margin: 0; font: inherit; text-wrap: wrap } /* and a row of tabs */
.turnout .badge { align-self: center }

/* The reveal */
.scoreboard h2 { display: flex; align-items: center; gap: .6rem; font-size: 1.7rem; color: var(--primary-text) }
.scoreboard .points { font-weight: 700 }
.chapter { break-inside: avoid; gap: .75rem }
.tale > b { font-size: .85rem; color: var(--tone, var(--muted-foreground)) }
.tale.truth { --tone: light-dark(#2f6b34, #8fce91) }
.tale.legend { --tone: light-dark(#8a5a00, #e9be62) }
.tale:is(.truth, .legend) { border-color: color-mix(in srgb, var(--tone) 35%, transparent); background: color-mix(in srgb, var(--tone) 7%, var(--card)) }

/* Radio buttons that are drawn as chips */
.choices { display: flex; flex-flow: row wrap; gap: .4rem }
.choices label { position: relative; display: flex; align-items: center; gap: .4rem; padding: .35rem .7rem; border: 1px solid var(--border); border-radius: 2rem; cursor: pointer }
.choices input { position: absolute; inset: 0; width: 100%; height: 100%; margin: 0; opacity: 0; cursor: pointer }
.choices label:has(:checked) { border-color: var(--primary); box-shadow: 0 0 0 1px var(--primary); background: var(--linen) }
.choices label:has(:focus-visible) { outline: 2px solid var(--ring); outline-offset: 3px }
.choices { --mark-size: 1.6rem }
.swatch { width: 1.1rem; height: 1.1rem; border: 1px solid #0004; border-radius: 50% }

/* Radio buttons that are drawn as rows */
.options { display: grid; gap: .5rem }
.options label { display: flex; align-items: center; gap: .75rem; padding: .6rem .9rem; border: 1px solid var(--border); border-radius: var(--radius); cursor: pointer }
.options input { flex: none; align-self: center; margin: 0 }
.options label:has(:checked) { border-color: var(--primary); box-shadow: 0 0 0 1px var(--primary); background: var(--linen) }
.options label:has(:disabled) { border-style: dashed; color: var(--muted-foreground); cursor: default }

.free-spot { fill: #fff2; stroke: #fff; stroke-width: 1.5; stroke-dasharray: 3 5; cursor: pointer }
.free-spot:hover { fill: #fff8 }

@media (max-width: 48rem) {
  h1 { font-size: 1.7rem }
  .welcome, .stage { grid-template-columns: minmax(0, 1fr); gap: 1.5rem }
  .stage > aside { position: static }
  .attic-buttons > button { flex: auto }
  .scoreboard :is(th, td) { min-width: 0; padding-inline: .25rem }
  .scoreboard th, .scoreboard th * { white-space: normal; overflow-wrap: normal }
  .relay li:not([aria-current]) { flex: none; padding: .1rem; zoom: .8 }
  .relay li:not([aria-current]) b { position: absolute; width: 1px; clip-path: inset(50%) }
  .welcome > svg, .stage > aside > svg { max-width: 18rem; margin-inline: auto }
}

@media print {
  .screen-only { display: none }
  .stage { display: block; print-color-adjust: exact }
  .stage > aside { position: static; max-width: 22rem; margin: 0 auto 1.5rem }
}
