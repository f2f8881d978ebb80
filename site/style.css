@import "stet/look";

/* The build works out the page's colors from this one. `stet doc PAGE-PARTS.look` has the other settings, and the classes. */
@palette { color: #7a2e3b; gray: warm }

:root { --font-size: 16px; --font-heading: "Iowan Old Style", "Palatino Linotype", Palatino, Georgia, serif }

.sign-in { width: 100%; max-width: 24rem; margin-inline: auto }
.signed-out { visibility: hidden }
.sign-in-again { width: 26rem; border: 0; background: none; box-shadow: none }
.sign-in-again[open] { display: grid; gap: 1rem }
.sign-in-again > .row { order: -1 }
.sign-in-again::backdrop { background: var(--background) }
fieldset[name=code] { display: contents }

.written { white-space: pre-line; overflow-wrap: anywhere }

/* A name, with what's known of that person under it. */
.who { display: grid; gap: .1rem; min-width: 0; overflow-wrap: anywhere }

.terms { display: flex; flex-wrap: wrap; gap: .75rem 3rem; margin: 0 }
.terms dt { color: var(--muted-foreground); font-size: .875rem }
.terms dd { margin: 0; font: 600 1.6rem/1.3 var(--font-heading) }

/* A holder's number in the line. */
.place {
  display: grid; place-items: center; flex: none; width: 2rem; height: 2rem;
  border: 1.5px solid var(--border); border-radius: 50%; background: var(--card);
  color: var(--muted-foreground); font-weight: 600;
}

.listing { max-width: 54rem }
.listing input[type=number] { max-width: 8rem }
.field-grid { display: grid; grid-template-columns: 2fr 1fr; gap: 1rem }
.field-pair { display: grid; grid-template-columns: repeat(auto-fit, minmax(12rem, 1fr)); gap: 1rem }
.holder-fields { display: grid; grid-template-columns: auto 1fr 1.3fr 8rem auto; gap: .5rem; align-items: start; flex: 1 }

/* A property's screen has a wide column and a narrow one. */
.sheet { display: grid; grid-template-columns: minmax(0, 1fr) 22rem; gap: 1.5rem; align-items: start }
.sheet > .stack { gap: 1.5rem }

@media (max-width: 60rem) {
  .sheet, .field-grid { grid-template-columns: minmax(0, 1fr) }
}

.standing { border-inline-start: 4px solid var(--border) }
.standing h2 { font-size: 1.5rem }
.standing.is-mine { border-color: var(--primary); background: color-mix(in oklab, var(--primary) 5%, var(--card)) }

/* The holders are stops along one line. */
.turns { list-style: none; margin: 0; padding: 0 }
.turns > li { position: relative; display: grid; grid-template-columns: 2rem minmax(0, 1fr) auto; gap: .25rem 1rem; padding-block-end: 1.5rem }
.turns > li:last-child { padding-block-end: 0 }
.turns > li:not(:last-child)::before {
  content: ""; position: absolute; inset-block: 2rem 0; inset-inline-start: calc(1rem - 1px);
  border-inline-start: 2px dotted var(--border);
}
.turns > li.is-done:not(.is-winner)::before { border-inline-start: 2px solid var(--muted-foreground) }
.turns .who { align-content: start; padding-block-start: .2rem }
.turns .is-done .place { background: var(--muted); border-color: var(--muted-foreground) }
.turns [aria-current] .place { background: var(--primary); border-color: var(--primary); color: var(--primary-foreground) }
.turns .is-winner .place { background: var(--success); border-color: var(--success); color: var(--card) }
.outcome { display: grid; gap: .25rem; justify-items: end; align-content: start; padding-block-start: .2rem }
.outcome progress { width: 11rem }

@media (max-width: 40rem) {
  .turns .outcome { grid-column: 2 / -1; justify-items: start }
}

.record ol { list-style: none; margin: 0; padding: 0 }
.record li { padding-block: .65rem; border-block-start: 1px solid var(--border); font-size: .925rem; overflow-wrap: anywhere }
.record li p { margin: 0 }
