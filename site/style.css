@import "stet/look";

@palette { color: #14568c; gray: cool }

:root {
  --font-heading: "Iowan Old Style", Charter, Georgia, serif;
}

.short-form { max-width: 44rem }
.wide-form { max-width: none }
.fields { --column-width: 11rem; --gap: 1rem; align-items: start }

.sign-in { width: 100%; max-width: 24rem; margin-inline: auto }
.sign-in button { width: 100% }
.signed-out { visibility: hidden }
.sign-in-again { width: 26rem; border: 0; background: none; box-shadow: none }
.sign-in-again[open] { display: grid; gap: 1rem }
.sign-in-again > .row { order: -1 }
.sign-in-again::backdrop { background: var(--background) }
fieldset[name=code] { display: contents }

.beside-fields { flex: none; align-self: end }
.fields:has(.field-error) .beside-fields { align-self: start; margin-top: 1.65rem }
.apart { margin-inline-end: auto; align-self: center }
.pasted { min-height: 9rem; max-height: 50dvh; font-family: ui-monospace, monospace }
.saving { outline: none }
.panel { --gap: 1.25rem }

.days .standing { display: flex; flex-wrap: wrap; gap: .25rem }
.days .row-buttons { display: inline-flex; vertical-align: middle }
.days .row-buttons button { margin-inline: 0 }
.days .over { color: var(--warning); font-weight: 600 }

.next-step { padding: .75rem 1rem; border-radius: var(--radius); border: 1px solid var(--border); background: var(--card) }
.next-step > p { flex: 1 1 16rem; max-width: none }
.two-lines .row-link { font-weight: 600 }
.other-voyages .wrap { overflow-wrap: anywhere }
.overview { margin-bottom: 2rem }
.two-lines td small { display: block; color: var(--muted-foreground); font-weight: 400 }

hgroup { overflow-wrap: anywhere }
hgroup .promise { color: var(--foreground) }
.typed { white-space: pre-wrap; overflow-wrap: anywhere }
.message { width: fit-content; max-width: 44rem; margin-bottom: .25rem; padding: .5rem .75rem; border-radius: var(--radius); background: var(--selected) }
.revisions ul, .set-aside ul { margin-block: .25rem 0; padding-inline-start: 1.25rem }
.set-aside li { white-space: pre-wrap; overflow-wrap: anywhere }
.after-badge { margin-inline-start: .375rem }

.report { --gap: 1.5rem; padding: clamp(1rem, 4vw, 3rem); grid-template-columns: minmax(0, 1fr) }
.report > * { --gap: .5rem }
.letterhead { padding-bottom: 1rem; border-bottom: 2px solid var(--primary) }
.letterhead strong { color: var(--primary-text) }

@media (max-width: 40rem) {
  .report { padding-inline: 0; border: 0; background: none }

  /* As cards, five voyages would take more than a screen. */
  .other-voyages tr > *, .other-voyages thead * { white-space: normal }
  .other-voyages tr > :not(:first-child) { padding-inline: .375rem 0 }
  .other-voyages .wrap { min-width: 5rem; padding-inline: 0 }
}

/* Otherwise the column of currents pushes the last one off a small screen, or off the sheet. */
@media print, (min-width: 44rem) {
  .with-currents tr > :not(:first-child) { padding-inline: .375rem }
}

@media print {
  .screen-only, .shell > header { display: none }
  .report { padding: 0; border: 0 }
  .with-currents thead * { white-space: normal }
  .with-currents thead svg { display: none }
  .with-currents tbody tr > :first-child { white-space: nowrap }
}
