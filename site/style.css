@import "stet/look";

@palette { color: #4f46b8 }

:root {
  --radius: .7rem;
  --font-size: 15px;
  --font-heading: "Iowan Old Style", "Palatino Linotype", Charter, Georgia, serif;
  --night-sky: linear-gradient(165deg, #15143a, #37308f 75%, #6b4a9c);
  --home: light-dark(#e2e0fa, #322e6b);
  --home-text: light-dark(#2f2984, #dedcff);
  --guest: #fcd34d;
  --guest-text: #422006;
}

.field { display: grid; gap: .3rem; align-content: start }
.field-pair { display: grid; gap: 1rem; grid-template-columns: repeat(auto-fit, minmax(8.5rem, 1fr)) }
.narrow > form.card { max-width: none }
form hr { margin-block: 0 }
.invitation-link { padding: .75rem; overflow-wrap: anywhere; user-select: all }
.with-aside { display: grid; gap: 1.5rem 2rem; align-items: start; grid-template-columns: minmax(0, 1fr) }
@media (min-width: 56rem) { .with-aside { grid-template-columns: minmax(0, 1fr) 23rem } }
.house-link { display: flex; gap: .75rem; align-items: center; font-weight: 600; text-decoration: none }
.person small { white-space: normal }

/* Figures go on to another row when they don't fit, and a long name can't push one out of sight. */
.stats { display: flex; flex-wrap: wrap }
.stats > div { flex: 1 1 8rem; min-width: min-content }
.stats dd { font-size: min(2.14rem, 6vw); white-space: nowrap }
.debts h3, dialog.confirm { overflow-wrap: anywhere }

/* Bills */
.stage { margin-bottom: 1.25rem }
.comparison { margin-top: 1.25rem; padding: .75rem 1rem }
.comparison p { margin-block: 0 }
.totals { margin-bottom: 1.25rem; padding: clamp(1rem, 3vw, 1.75rem); border-radius: 1.1rem; background: var(--night-sky) }
.totals > div { align-self: end; padding: 0; border: 0 }
.totals dt { color: #d9d6ff }
.totals dd { color: white }
.totals > :first-child dd { color: var(--guest) }
.debts { display: grid; gap: 1rem; grid-template-columns: repeat(auto-fill, minmax(min(20rem, 100%), 1fr)) }
.titled { display: flex; gap: .75rem; align-items: center; padding-block: .2rem; white-space: normal; overflow-wrap: anywhere }
.titled small { display: block; font-weight: 400 }

.lines small { white-space: normal; overflow-wrap: anywhere }
.lines .number { white-space: nowrap }
.lines button { min-width: 5.75rem }
.debts > .card, .history > .card { --gap: .4rem }

.utility {
  display: grid;
  flex: none;
  place-items: center;
  width: 2.3rem;
  height: 2.3rem;
  border-radius: .65rem;
  color: light-dark(oklch(.45 .12 var(--hue)), oklch(.88 .1 var(--hue)));
  background: light-dark(oklch(.94 .05 var(--hue)), oklch(.35 .06 var(--hue)));
}

.utility-electricity { --hue: 90 }
.utility-gas { --hue: 50 }
.utility-water { --hue: 235 }
.utility-heating { --hue: 15 }
.utility-internet { --hue: 300 }
.utility-trash { --hue: 150 }
.utility-other { --hue: 195 }

/* A table mustn't scroll sideways, which would hide its amounts. A narrow one has cards for rows. */
td.squeezed { white-space: normal; overflow-wrap: anywhere }
table .titled { min-width: 7rem }
.shares table { table-layout: auto }
@media (width < 75rem) { .shares { max-width: 40rem } }
@media (48rem < width < 56rem) { td.numeric { font-size: .8rem } }

/* History */
.history { max-width: 40rem; overflow-wrap: anywhere }
.history p, .history .lines { margin-block: 0 }
.history h2 { font-size: 1.1rem }
.reversed h2 { color: var(--muted-foreground); text-decoration: line-through }
.acts { display: grid; flex: 1 }

/* Calendars */
.month-picker h2 { min-width: 9.5rem; text-align: center }
.weeks { display: grid; gap: .3rem; grid-template-columns: repeat(7, minmax(0, 1fr)) }
.weekday { padding-inline: .4rem; font-size: .8rem; color: var(--muted-foreground) }

.night {
  display: flex;
  flex-direction: column;
  align-items: start;
  justify-content: space-between;
  gap: .2rem;
  min-height: 4rem;
  padding: .4rem .5rem;
  border-radius: .55rem;
  font-variant-numeric: tabular-nums;
}

.home { color: var(--home-text); background: var(--home) }
.outside { color: var(--muted-foreground); border: 1px dashed var(--border) }

.away {
  color: var(--muted-foreground);
  background: repeating-linear-gradient(135deg, var(--muted) 0 4px, transparent 4px 8px);
  box-shadow: inset 0 0 0 1px var(--border);
}

button.night:enabled:hover { box-shadow: inset 0 0 0 1.5px var(--primary-text) }
button.night:enabled[aria-pressed=true] { box-shadow: inset 0 0 0 3px var(--primary-text) }
.night .date { font-size: .85rem; font-weight: 600; white-space: nowrap }
.night[aria-current] .date { padding-inline: .45rem; border-radius: 1rem; color: var(--primary-foreground); background: var(--primary) }
.night-icons { display: flex; gap: .25rem; align-items: center }
.night-icons svg { flex: none; width: .9rem; height: .9rem }
.guests { padding-inline: .3rem; border-radius: 1rem; font-size: .72rem; font-weight: 700; color: var(--guest-text); background: var(--guest) }
.legend { display: flex; flex-wrap: wrap; gap: .4rem 1.1rem; font-size: .85rem; color: var(--muted-foreground) }
.legend > span { display: flex; gap: .4rem; align-items: center }
.swatch { width: 1rem; height: 1rem; border-radius: .25rem }

@media (max-width: 36rem) {
  .weeks { gap: .15rem }
  .night { min-height: 3.1rem; padding: .25rem }
  .night .date { font-size: .72rem }
  .night-icons { gap: .1rem }
}

/* Signing in */
.sign-in { width: 100%; max-width: 24rem; margin-inline: auto }
.signed-out { visibility: hidden }
.sign-in-again { width: 26rem; border: 0; background: none; box-shadow: none }
.sign-in-again[open] { display: grid; gap: 1rem }
.sign-in-again > .row { order: -1 }
.sign-in-again::backdrop { background: var(--background) }
fieldset[name=code] { display: contents }
