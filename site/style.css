@import "stet/look";

/* The build works out the page's colors from this one. `stet doc PAGE-PARTS.look` has the other settings, and the classes. */
@palette { color: #7a2e3b; gray: warm }

:root { --font-size: 16px; --font-heading: "Iowan Old Style", "Palatino Linotype", Palatino, Georgia, serif }

.sign-in { width: 100%; max-width: 24rem; margin-inline: auto }
.signed-out { visibility: hidden }
.sign-in-again { width: 26rem; border: 0; background: none; box-shadow: none }
.sign-in-again[open] { display: grid; gap: 1rem }
.sign-in-again > .row { order: -1 }
.sign-in-again::backdrop { background: var(--background) }
fieldset[name=code] { display: contents }

.written { white-space: pre-line; overflow-wrap: anywhere }

/* A name, with what's known of that person under it. */
.who { display: grid; gap: .1rem; min-width: 0; overflow-wrap: anywhere }

.terms { display: flex; flex-wrap: wrap; gap: .75rem 3rem; margin: 0 }
.terms dt { color: var(--muted-foreground); font-size: .875rem }
.terms dd { margin: 0; font: 600 1.6rem/1.3 var(--font-heading) }

/* A holder's number in the line. */
.place {
  display: grid; place-items: center; flex: none; width: 2rem; height: 2rem;
  border: 1.5px solid var(--border); border-radius: 50%; background: var(--card);
  color: var(--muted-foreground); font-weight: 600;
}

.listing { max-width: 54rem }
.listing input[type=number] { max-width: 8rem }
.field-grid { display: grid; grid-template-columns: 2fr 1fr; gap: 1rem }
.field-pair { display: grid; grid-template-columns: repeat(auto-fit, minmax(12rem, 1fr)); gap: 1rem }
.holder-fields { display: grid; grid-template-columns: auto 1fr 1.3fr 8rem auto; gap: .5rem; align-items: start; flex: 1 }

/* A property's screen has a wide column and a narrow one. */
.sheet { display: grid; grid-template-columns: minmax(0, 1fr) 22rem; gap: 1.5rem; align-items: start }
.sheet > .stack { gap: 1.5rem }

@media (max-width: 60rem) {
  .sheet, .field-grid { grid-template-columns: minmax(0, 1fr) }
}
