@import "stet/look";

/* Vietnamese pupils write in violet ink. The build works out the other colors from this one. */
@palette { color: #4c3fa8; gray: warm }

:root { --font-heading: "Noto Serif", "Times New Roman", serif; --font-size: 15px }

/* These may hold whatever someone has typed, which needn't have a space to break at. */
h1, h2, p, .regrade, .correction, [role=option] { overflow-wrap: anywhere }
[role=option] { white-space: normal }

/* On a tablet, the top bar's links may need a second line. */
@media (width > 48rem) {
  .shell > header { height: auto; min-height: 3.25rem }
  .shell > header > nav { flex-wrap: wrap; padding-block: .25rem }
  .shell > header > :not(nav) { flex-shrink: 0; max-width: 45% }
}

.account { --gap: .5rem; color: inherit; text-decoration: none }
.slim { max-width: 28rem }
.broad { max-width: 42rem }
.second-line { display: block; color: var(--muted-foreground); font-size: .8rem; font-weight: 400 }

.figure { font-size: 1.25rem; font-variant-numeric: tabular-nums }
.fields { display: grid; gap: 1rem; grid-template-columns: repeat(auto-fill, minmax(14rem, 1fr)) }
.fields.short { grid-template-columns: repeat(auto-fill, minmax(8.5rem, 1fr)) }
.centered { width: 100%; max-width: 34rem; margin-inline: auto }
.halves {
  display: grid; gap: 2rem 2.5rem; align-items: start; max-width: none;
  grid-template-columns: repeat(auto-fit, minmax(min(24rem, 100%), 1fr));
}
.halves > .form-error { grid-column: -2 }
.eyebrow {
  display: flex; align-items: center; gap: .375rem; color: var(--primary-text);
  font-size: .75rem; font-weight: 600; letter-spacing: .06em; text-transform: uppercase;
}
dialog.roomy { width: 42rem }

/* A record */
.marks > li { display: grid; grid-template-columns: 9.5rem 1fr 3.5rem; align-items: center }
.marks .figure { text-align: end }
.bar { height: .5rem; border-radius: 1rem; background: var(--muted); overflow: hidden }
.bar > span { display: block; height: 100%; background: var(--primary) }
.regrade, .correction { padding-inline-start: .875rem; border-inline-start: 2px solid var(--border) }
.regrade p, .correction p { margin: 0 }
.change { font-weight: 600; font-variant-numeric: tabular-nums }
.mark-strip { display: flex; flex-wrap: wrap; gap: .125rem .5rem; font-variant-numeric: tabular-nums }
.mark-strip > span { min-width: 3rem; white-space: nowrap }
.pasted { min-height: 7rem; max-height: 14rem; font-size: .875rem; letter-spacing: 0 }

/* Codes */
.code { font-family: ui-monospace, monospace; letter-spacing: .04em }
.code-form { display: grid; grid-template-columns: 1fr auto; gap: .5rem; align-items: start }
.code-form :is(input, button) { height: 2.75rem; font-size: 1.05rem }
.code-form input { width: 100%; text-transform: uppercase }
.recipient-codes { display: grid; grid-template-columns: minmax(0, 1fr) auto; align-items: center; column-gap: 1rem }
.recipient-codes > :not(h2, button) { grid-column: 1 / -1 }
.code-row { flex-wrap: wrap; align-items: center }
.code-row > div { flex: 1 1 20rem }
.code-row .summary { font-weight: 600 }
.code-row .action { min-width: 5.5rem; text-align: end }
.code-row.muted .code { color: inherit; text-decoration: line-through }
.withdrawal { text-align: start }
.withdrawal h2 { margin: 0 }
.withdrawal p { margin-block: .75rem 0 }
.badges { flex-wrap: wrap }
.exposure .stack { --gap: .5rem }
.ticket {
  padding: 2rem .75rem; border: 2px dashed var(--primary); border-radius: var(--radius);
  background: var(--card); color: var(--primary-text);
  font-size: clamp(1.25rem, 3vw, 2rem); font-weight: 600; text-align: center; user-select: all;
}
.ticket.ended { border-color: var(--border); color: var(--muted-foreground); text-decoration: line-through }

/* Signing in */
.sign-in { width: 100%; max-width: 24rem; margin-inline: auto }
.signed-out { visibility: hidden }
.sign-in-again { width: 26rem; border: 0; background: none; box-shadow: none }
.sign-in-again[open] { display: grid; gap: 1rem }
.sign-in-again > .row { order: -1 }
.sign-in-again::backdrop { background: var(--background) }
fieldset[name=code] { display: contents }
