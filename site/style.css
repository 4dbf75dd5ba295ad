@import "stet/look";

/* The blue of a lens's coating, on the cool grays of a clean room. */
@palette { color: #2450b8; gray: cool }

/* The frame */
.lobby { max-width: 28rem; padding-top: 5vh }
.lobby .exploded { display: block; max-height: 11rem; margin-inline: auto }
.lobby .brand { display: flex; justify-content: center; align-items: center; gap: .5rem; font-size: 1.4rem; font-weight: 650 }
.lobby .brand svg { width: 2rem; height: 2rem; color: var(--primary-text) }
.error-page { display: grid; justify-items: center; gap: 1rem; padding: 12vh 1rem; text-align: center }
.me { display: flex; align-items: center; gap: .5rem; color: inherit; text-decoration: none }
.with-aside { display: grid; grid-template-columns: minmax(0, 1fr) 20rem; gap: 2.5rem; align-items: start }

@media (width < 56rem) {
  .with-aside { grid-template-columns: minmax(0, 1fr) }
}

@media (width >= 48rem) {
  .backlog { background: var(--primary); color: var(--primary-foreground) }
}

/* Forms */
.small-form { max-width: 28rem }
.unit { color: var(--muted-foreground); white-space: nowrap }
.inline-form { max-width: none; display: flex; flex-flow: row wrap; align-items: start; gap: 1rem }
.inline-form > div { flex: 1 1 9rem }
.inline-form > button { margin-top: 1.6rem }

/* Signing in */
.sign-in { width: 100%; max-width: 24rem; margin-inline: auto }
.signed-out { visibility: hidden }
.sign-in-again { width: 26rem; border: 0; background: none; box-shadow: none }
.sign-in-again[open] { display: grid; gap: 1rem }
.sign-in-again > .row { order: -1 }
.sign-in-again::backdrop { background: var(--background) }

/* The stock */
.meter { position: relative; display: flex; width: 100%; min-width: 8rem; height: .5rem; border-radius: .25rem; background: var(--muted); color: var(--success) }
.meter.level-out { color: var(--destructive) }
.meter:is(.level-low, .level-going_fast) { color: var(--warning) }
.meter .free { border-radius: .25rem; background: currentColor }
.meter .reserved { background: repeating-linear-gradient(135deg, currentColor 0 2px, transparent 2px 4px) }
.meter .warn-at { position: absolute; inset-block: -3px; width: 2px; background: var(--muted-foreground) }
.history .number { min-width: 5rem; text-align: end }
.shortage { max-height: 45dvh; overflow-y: auto; overflow-wrap: anywhere }

/* The bench */
.bench { display: grid; grid-template-columns: minmax(0, 26rem) minmax(0, 1fr); gap: 2.5rem; align-items: start }
.bench > div > :is(h1, h2) { font-size: 1.4rem; line-height: 2rem }
.pair { display: grid; grid-template-columns: 1fr 1fr; gap: 1rem }
.lens-warning strong, .lens-notice { border-inline-start: 3px solid var(--warning); border-radius: var(--radius); background: color-mix(in srgb, var(--warning) 10%, transparent); font-size: .875rem }
.lens-warning strong { display: block; padding-inline: .75rem; line-height: 1.5rem; overflow: hidden; white-space: nowrap; text-overflow: ellipsis }
.lens-notice { display: grid; gap: .25rem; max-height: 12rem; margin-top: .5rem; padding: .5rem .75rem; overflow: auto; overflow-wrap: anywhere }
.lens-notice ul { display: grid; gap: .375rem; margin: 0; padding: 0; list-style: none }
.lens-notice li { display: flex; justify-content: space-between; align-items: center; gap: .75rem }
.lens-notice .row { gap: .125rem .5rem }
.lens-notice .button { flex: none }
.hint, .no-fit { display: grid; justify-items: center; gap: .75rem; max-width: 18rem; text-align: center }
.no-fit button { border: 1px solid var(--input); background: var(--card) }
.hint { color: var(--muted-foreground) }
.hint svg { width: 2rem; height: 2rem }

@media (width < 56rem) {
  .bench { grid-template-columns: minmax(0, 1fr) }
}

/* The order and Rework forms have fixed heights, so that a late reply moves nothing from under the
   pointer. The notice's orders take their room from the preview's foot, and Allow is at its top. */
.lens-warning { height: 1.5rem; margin-block: -.875rem }
.outcome { display: flex; flex-direction: column; height: 28rem }
.outcome > button { order: 1; flex: none; min-height: 2.75rem; margin-top: 1.25rem }
.outcome .preview { flex: 1; min-height: 0 }
.outcome .no-fit { margin-bottom: auto }
.rework-form .preview { height: 30rem }
.preview { display: flex; flex-direction: column; justify-content: safe center; align-items: center; gap: 1rem; padding: 1rem; border-radius: var(--radius); background: var(--muted); overflow: auto; overflow-anchor: none }
.preview .stack-figure { flex: 0 1 20.5rem; min-height: 0; grid-template-rows: minmax(0, 1fr) }
.preview .exploded { height: 100% }

/* With several orders under it, the drawing needs all of the preview's height. */
.outcome:has(li + li) .stack-figure { grid-template-columns: minmax(0, 1fr) auto; column-gap: 1.25rem; align-items: center }
.outcome:has(li + li) figcaption { flex-direction: column; gap: 0; font-size: .875rem }
.outcome:has(li + li) figcaption strong { font-size: 1.25rem }
.outcome:has(li + li) .exploded text { font-size: 21px }
.outcome:has(li + li) .gauge { display: none }

/* A rework */
.rework-form { max-width: 30rem }
.rework-form > button { width: 100%; min-height: 2.75rem }

/* The parts room */
.queues { gap: 2rem }
.queue, .running-out { scroll-margin-top: 4.5rem }
.queue .empty { padding-block: 1.5rem }
.running-out ul { display: grid; gap: 1.125rem; margin: 0; padding: 0; list-style: none }
.running-out li { display: grid; gap: .375rem }
.running-out a { font-weight: 650 }

/* An order's card */
.tickets { display: grid; gap: .75rem; margin: 0; padding: 0; list-style: none }
.ticket { display: grid; gap: .5rem; padding: .875rem 1rem }
.ticket h3 { overflow-wrap: anywhere }
.ticket h3 a { color: inherit; font-size: 1rem; text-decoration: none }
.ticket h3 a:hover { text-decoration: underline }
.ticket .byline { margin-top: -.5rem; font-size: .85rem }
.ticket > .row > .chips { min-width: 13rem }
.ticket .fit { display: grid; line-height: 1.25 }
.choices { display: grid; grid-template-columns: 1fr 1fr }
.ticket .row:empty { display: none }
.note { padding-inline-start: .625rem; border-inline-start: 3px solid var(--border); overflow-wrap: anywhere }

/* An order's page */
hgroup h1 { overflow-wrap: anywhere }
.timeline { margin: 0; padding: 0; list-style: none }
.timeline li { position: relative; display: grid; gap: .25rem; padding-block-end: 1.25rem; padding-inline-start: 1.5rem }
.timeline li::before { content: ""; position: absolute; inset-block: .5rem -.5rem; inset-inline-start: 5px; width: 2px; background: var(--border) }
.timeline li:last-child::before { content: none }
.timeline li::after { content: ""; position: absolute; top: .3rem; inset-inline-start: 0; width: 12px; height: 12px; border: 3px solid var(--primary-text); border-radius: 50%; background: var(--background) }

/* Rings */
:root {
  --steel-face: light-dark(#e4e9f0, #8793a5);
  --steel-wall: light-dark(#9ba7b8, #566172);
  --steel-edge: light-dark(#5d6a7d, #b9c3d1);
}

.chips { display: inline-flex; align-items: center; gap: .25rem }
.ring-chip {
  display: grid; place-items: center; min-width: 2.875rem; height: 2.875rem; padding-inline: .25rem;
  border: 4px double var(--steel-wall); border-radius: 2rem; font-weight: 650; font-variant-numeric: tabular-nums;
}
.exchange { display: flex; flex-wrap: wrap; gap: .5rem 1.75rem; margin: 0 }
.exchange dt { font-size: .85rem; color: var(--muted-foreground) }
.exchange dd { display: flex; align-items: center; min-height: 2.875rem; margin: .125rem 0 0 }
.stack-figure { display: grid; justify-items: center; gap: .5rem; width: 100%; margin: 0 }
.stack-figure figcaption { display: flex; align-items: baseline; gap: .5rem; font-size: 1rem; color: var(--muted-foreground) }
.stack-figure strong { font-size: 1.5rem; color: var(--foreground) }
.exploded { width: 100%; max-width: 21rem; height: auto; max-height: 14rem; overflow: visible; stroke: var(--steel-edge) }
.exploded .axis { stroke-dasharray: 8 3 2 3; opacity: .5 }
.exploded .face { fill: var(--steel-face) }
.exploded .wall { fill: var(--steel-wall) }
.exploded .inner-wall { fill: var(--steel-edge) }
.exploded .glass { fill: color-mix(in srgb, var(--primary-text) 22%, transparent); stroke: var(--primary-text) }
.exploded .glint { fill: none; stroke: white; stroke-width: 3; stroke-linecap: round; opacity: .8 }
.exploded text { fill: var(--foreground); stroke: none; font-size: 17px; font-weight: 600 }
.gauge { width: min(100% - 2rem, 18rem); padding-top: 1.25rem; font-size: .8rem }
.gauge .band { position: relative; height: .5rem; border-radius: .25rem; background: color-mix(in srgb, var(--success) 35%, transparent) }
.gauge .needle { position: absolute; bottom: .625rem; translate: -50%; font-weight: 650 }
.gauge .needle::after { content: ""; position: absolute; top: 100%; left: calc(50% - 2px); width: 4px; height: .75rem; border-radius: 2px; background: var(--foreground) }
.gauge .scale { display: grid; grid-template-columns: 1fr auto 1fr; margin-top: .25rem; color: var(--muted-foreground) }
.gauge .scale :last-child { text-align: end }
