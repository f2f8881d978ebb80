@import "stet/look";

/* The build works out the page's colors from this one. `stet doc PAGE-PARTS.look` has the other settings, and the classes. */
@palette { color: #7a2e3b; gray: warm }

:root { --font-size: 16px; --font-heading: "Iowan Old Style", "Palatino Linotype", Palatino, Georgia, serif }

.sign-in { width: 100%; max-width: 24rem; margin-inline: auto }
.signed-out { visibility: hidden }
.sign-in-again { width: 26rem; border: 0; background: none; box-shadow: none }
.sign-in-again[open] { display: grid; gap: 1rem }
.sign-in-again > .row { order: -1 }
.sign-in-again::backdrop { background: var(--background) }
fieldset[name=code] { display: contents }

h2, h3 { font-family: var(--font-heading) }
h2 { font-size: 1.3rem }
:is(.who, .outcome, .record, .notes) small:not(.warning) { color: var(--muted-foreground) }
.written { white-space: pre-line; overflow-wrap: anywhere }

/* A name, with what's known of that person under it. */
.who { display: grid; gap: .1rem; min-width: 0; overflow-wrap: anywhere }

.terms { display: flex; flex-wrap: wrap; gap: .75rem 3rem; margin: 0 }
.terms dt { color: var(--muted-foreground); font-size: .875rem }
.terms dd { margin: 0; font: 600 1.6rem/1.3 var(--font-heading) }

/* A holder's number in the line. */
.place {
  display: grid; place-items: center; flex: none; width: 2rem; height: 2rem;
  border: 1.5px solid var(--border); border-radius: 50%; background: var(--card);
  color: var(--muted-foreground); font-weight: 600;
}

.listing { max-width: 60rem }
:is(.listing, .sheet) :is(form, textarea) { max-width: none }
.holder-fields input { width: 100%; min-width: 0; max-width: none }
.listing input[type=number] { max-width: 8rem }
.field-grid { display: grid; grid-template-columns: 2fr 1fr; gap: 1rem }
.field-pair { display: grid; grid-template-columns: repeat(auto-fit, minmax(12rem, 1fr)); gap: 1rem }
.holder-fields { display: grid; grid-template-columns: auto 1fr 1.3fr 8rem auto; gap: .5rem; align-items: start; flex: 1; min-width: 0; padding-block: .25rem }
.holder-fields .addresses { display: grid; gap: .25rem }

/* A property's screen has a wide column and a narrow one. */
.sheet { display: grid; grid-template-columns: minmax(0, 1fr) clamp(17rem, 27vw, 22rem); gap: 1.5rem; align-items: start }
.sheet > .stack { gap: 1.5rem }

@media (max-width: 60rem) {
  .sheet, .field-grid { grid-template-columns: minmax(0, 1fr) }
}

.standing { border-inline-start: 4px solid var(--border) }
.standing h2 { font-size: 1.5rem }
.standing.is-mine { border-color: var(--primary); background: color-mix(in oklab, var(--primary) 5%, var(--card)) }

/* The holders are stops along one line. */
.turns { list-style: none; margin: 0; padding: 0 }
.turns > li { position: relative; display: grid; grid-template-columns: 2rem minmax(0, 1fr) auto; gap: .25rem 1rem; padding-block-end: 1.5rem }
.turns > li:last-child { padding-block-end: 0 }
.turns > li:not(:last-child)::before {
  content: ""; position: absolute; inset-block: 2rem 0; inset-inline-start: calc(1rem - 1px);
  border-inline-start: 2px dotted var(--border);
}
.turns > li.is-done:not(.is-winner)::before { border-inline-start: 2px solid var(--muted-foreground) }
.turns .who { align-content: start; padding-block-start: .2rem }
.turns .is-done .place { background: var(--muted); border-color: var(--muted-foreground) }
.turns [aria-current] .place { background: var(--primary); border-color: var(--primary); color: var(--primary-foreground) }
.turns .is-winner .place { background: var(--success); border-color: var(--success); color: var(--card) }
.outcome { display: grid; gap: .25rem; justify-items: end; align-content: start; padding-block-start: .2rem }
.outcome progress { width: 11rem }

@media (max-width: 40rem) {
  .holder-fields { grid-template-columns: auto minmax(0, 1fr) auto }
  .holder-fields > :is(div + div, select) { grid-column: 1 / -1 }
  .holder-fields > button { grid-area: 1 / 3 }
  .turns .outcome { grid-column: 2 / -1; justify-items: start }
}

.offers .who { padding-block: .35rem }
.offers .row { gap: .4rem }
.offers q { font-size: .9rem; font-weight: normal; font-style: italic }

@media (min-width: 75rem) {
  .offers .row { flex-wrap: nowrap }
}

.record { gap: .5rem }
.record ol { list-style: none; margin: 0; padding: 0 }
.record li { padding-block: .65rem; border-block-start: 1px solid var(--border); font-size: .925rem; overflow-wrap: anywhere }
.record li p { margin: 0 }

.prompt {
  display: flex; align-items: center; gap: 1rem; padding: 1rem 1.25rem; border-radius: var(--radius);
  border: 1px solid color-mix(in oklab, var(--primary) 40%, var(--card));
  background: color-mix(in oklab, var(--primary) 7%, var(--card)); color: inherit; text-decoration: none;
}
.prompt:hover { border-color: var(--primary) }
.prompt + .prompt { margin-block-start: -.75rem }
.prompt .who { flex: 1 }
.prompt svg { flex: none; width: 1.25rem; height: 1.25rem; color: var(--primary-text) }

.property-cards { display: grid; grid-template-columns: repeat(auto-fill, minmax(min(18rem, 100%), 1fr)); gap: 1.5rem; list-style: none; padding: 0 }
.property-card { position: relative; display: flex; flex-direction: column; gap: .75rem; padding: 0 1.25rem 1.25rem; overflow: hidden; overflow-wrap: anywhere }
.property-card > p { margin: 0 }
.property-card > .badge { position: absolute; inset-block-start: .75rem; inset-inline-start: .75rem; background: var(--card) }
.property-card h3 { font-size: 1.25rem }
.property-card h3 a { color: inherit; text-decoration: none }
.property-card h3 a::after { content: ""; position: absolute; inset: 0 }
.property-card:has(a:hover) { border-color: var(--primary) }
.property-card .asking { font: 600 1.2rem var(--font-heading) }
.property-card .notes { display: grid; margin-block-start: auto; padding-block-start: .75rem; border-block-start: 1px solid var(--border) }
.property-card.is-past .drawing { filter: grayscale(1); opacity: .6 }

.drawing { width: calc(100% + 2.5rem); max-width: none; height: 8.5rem; margin: 0 -1.25rem .25rem; background: light-dark(#f5ebdc, #2e2b33) }
.drawing .sun { fill: light-dark(#efc978, #d9b566) }
.drawing .far { fill: light-dark(#ccd6b4, #394438) }
.drawing .near { fill: light-dark(#a9bd8f, #45563f) }
.drawing .leaves { fill: light-dark(#6f8f63, #5d7c55) }
.drawing .wall { fill: light-dark(#fffaf2, #b8ada0) }
.drawing .roof { fill: light-dark(#7a2e3b, #8f4551) }
.drawing .fence { fill: none; stroke: light-dark(#fffaf2, #b8ada0); stroke-width: 3; stroke-linecap: round }

.welcome { display: grid; grid-template-columns: repeat(auto-fit, minmax(min(22rem, 100%), 1fr)); gap: 2.5rem 4rem; align-items: center; align-content: center; max-width: 62rem; min-height: 100dvh; margin-inline: auto; padding: 2rem 1.5rem }
.welcome h1 { font-size: 2.5rem }
.welcome > .stack > svg { width: 3rem; height: 3rem; color: var(--primary-text) }
.welcome ol { display: grid; gap: 1rem; list-style: none; margin-block-start: .5rem; padding: 0 }
.welcome li { display: flex; gap: 1rem }

.paper p { margin: 0; overflow-wrap: anywhere }
.paper input[name=reference] { max-width: 12rem }

/* A notice is a letter, with a slip to cut off. */
.notice { --gap: 1rem; max-width: 44rem; margin-inline: auto; padding: 1.5rem; overflow-wrap: anywhere }
.notice p { margin: 0; max-width: none }
.notice address { font-style: normal }
.slip { margin-block-start: .5rem; padding-block-start: 1.25rem; border-block-start: 2px dashed var(--muted-foreground); break-inside: avoid }
.slip .choice { display: flex; gap: .75rem }
.slip .choice::before { content: ""; flex: none; width: 1.4rem; height: 1.4rem; border: 2px solid }
.notice .blanks { display: grid; grid-template-columns: 2fr 1fr; gap: 2rem; margin-block-start: 2.5rem }
.notice .blanks > span { border-block-start: 1px solid }

@media print {
  .notice { padding: 0 }
  .notice .tools { display: none }
  .sheet { display: block }
  .sheet > .stack { margin-block-end: 1.5rem }

  /* A column's heading is a button, which sorts it. */
  .sheet button:not(thead *), .sheet form, .paper, .drawing, main > header .row { display: none }

  /* With no drawing to lie on, the badge has a line of its own. */
  .property-card { padding-block-start: 1.25rem }
  .property-card > .badge { position: static; align-self: start }
}
