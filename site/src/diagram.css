.diagram {
  --size: 32px;
  --lane-height: 96px;
  --margin: 4%;
  --label: 40px;
  position: relative;
  overflow: hidden;
  container-type: inline-size;
  border-radius: 12px;
  background: radial-gradient(var(--grid) 1px, transparent 1.2px) 0 0 / 16px 16px, var(--sheet);
  user-select: none;
}

/* The line is a border, since a printer drops backgrounds. */
.lane {
  position: absolute;
  inset-inline: var(--label) 0;
  margin-top: -1px;
  border-bottom: 2px solid var(--lane);
}

.lane b {
  position: absolute;
  right: 100%;
  width: var(--label);
  translate: 0 -50%;
  color: var(--muted-foreground);
  font: italic 600 1.25rem var(--font-heading);
  text-align: center;
}

.plot {
  position: relative;
  height: calc(var(--lanes) * var(--lane-height));
  margin-inline: calc(var(--label) + var(--margin)) var(--margin);
}

.plot svg { position: absolute; inset: 0; width: 100%; height: 100%; overflow: visible; }
.shading polygon { fill: var(--tone); opacity: 0.12; animation: appear 0.5s; }

.message { stroke: var(--ink); stroke-width: 2; }
.definitions { position: absolute; width: 0; height: 0; }
marker path { fill: var(--ink); }

.past, [data-tone="past"] { --tone: var(--past); }
.future, [data-tone="future"] { --tone: var(--future); }
.chain, [data-tone="chain"] { --tone: var(--right); }
.trail, .against, [data-tone="trail"], [data-tone="against"] { --tone: var(--wrong); }

/* Strokes are opaque tints, so that they don't darken where they overlap. */
.stroke {
  stroke: color-mix(in oklab, var(--tone) 45%, var(--sheet));
  stroke-width: 8;
  stroke-linecap: round;
  animation: appear 0.5s;
}

/* A chain is drawn one link at a time, in the direction that news travels. */
.stroke.chain {
  stroke: color-mix(in oklab, var(--tone) 58%, var(--sheet));
  stroke-width: 12;
  animation: travel 0.22s calc(var(--order) * 0.22s) linear backwards;
}

.stroke.trail, .stroke.against { stroke: var(--tone); stroke-width: 5; stroke-dasharray: 0 10; }
.stroke.against { stroke-width: 8; stroke-dasharray: 0 12; }

.spot { position: absolute; }

.event {
  position: absolute;
  display: grid;
  place-items: center;
  width: var(--size);
  height: var(--size);
  min-height: 0;
  padding: 0;
  translate: -50% -50%;
  border: 2px solid var(--tone, var(--ink));
  border-radius: 50%;
  background: var(--card);
  color: var(--ink);
  font-size: calc(var(--size) * 0.39);
  font-weight: 700;
  line-height: 1;
  opacity: 1;
  print-color-adjust: exact;
  transition: box-shadow 0.15s, background 0.15s;
}

/* This makes a small event easier to hit with a finger. */
.event::after { content: ""; position: absolute; inset: -12px -3px; }
.draggable .event { cursor: grab; touch-action: pan-y; }
.draggable .event:active { cursor: grabbing; }
.event:disabled { cursor: default; }
.event:enabled:hover { box-shadow: 0 0 0 5px color-mix(in oklab, var(--asked) 22%, transparent); }

.event.counted { border-color: var(--asked); background: color-mix(in oklab, var(--asked) 22%, var(--card)); }

.event.asked {
  border-color: var(--asked);
  background: var(--asked);
  color: var(--on-asked);
  box-shadow: 0 0 0 5px color-mix(in oklab, var(--asked) 22%, transparent);
}

/* A crowded history's events come closer together, so they're smaller. */
.crowded { --size: 30px; }
.crowded.thumbnail { --size: 18px; }
.crowded.thumbnail .event { font-size: 9px; }

.thumbnail { --size: 22px; --label: 22px; --lane-height: 48px; }
.thumbnail .lane b { font-size: 0.95rem; }
.thumbnail .event { border-width: 1.5px; font-size: 10px; }
.thumbnail .message { stroke-width: 1.5; }
.thumbnail .stroke { stroke-width: 6; }

@keyframes appear { from { opacity: 0; } }

@keyframes travel {
  from { opacity: 0; stroke-dasharray: 0 1; }
  5% { opacity: 1; }
  to { stroke-dasharray: 1 1; }
}

/* At 360 pixels, a process's events can be about 22 pixels apart, or 19 in a crowded history. */
@media (max-width: 640px) {
  .diagram:not(.thumbnail) { --size: 22px; --label: 18px; }
  .diagram.crowded { --size: 19px; }
  .crowded .event { font-size: 9px; }
  .lane b { font-size: 0.95rem; }
  .event { border-width: 1.5px; font-size: 10px; }
  .message { stroke-width: 1.5; }
  .stroke { stroke-width: 6; }
  .stroke.chain { stroke-width: 9; }
}

/* Stamps. None may touch another, however the events are dragged, and test/labels.mjs measures that.

   Two events of a process can come within 7.5% of the plot's width, or 6.6% in a crowded history
   (drawing.stet), and the plot is 92% of the diagram less 40px. A digit is 0.6 of its font size
   wide. The widths and gaps below each leave 4 to 6px between the closest stamps of four counters. */
.diagram {
  /* From an event's center to its stamp. */
  --lift: 23px;
  --upright-lift: 21px;
  --counter-gap: 3px;
  /* A comma is as wide as a digit, so the digits are pulled in on each side of it. */
  --comma-margin: -1px;
}

/* A crowded history has 5 to 7px less room, so these take 5px off a row of four counters: 1px from
   each of its five gaps, or half a pixel from each side of three commas and 1px from each end. */
.crowded { --counter-gap: 2px; --comma-margin: -1.5px; }

.stamp {
  position: absolute;
  bottom: var(--lift);
  display: flex;
  translate: -50%;
  border-radius: 5px;
  background: color-mix(in oklab, var(--card) 82%, transparent);
  box-shadow: 0 0 0 1px var(--border);
  color: var(--muted-foreground);
  font: 600 1em / 1.15 var(--font-mono);
  pointer-events: none;
  animation: appear 0.5s;
}

.stamp.below { top: var(--lift); bottom: auto; }
.stamp.asked { box-shadow: 0 0 0 1.5px var(--asked); color: var(--asked); }

/* A Lamport number has two sizes. On a phone its two digits have to fit in 19px. */
.stamp.lamport { padding: 1px 5px; font-size: 13px; }

@media (max-width: 640px) {
  .stamp.lamport { display: grid; min-width: 14px; padding: 2px 1px; font-size: 11px; line-height: 1; text-align: center; }
}

/* A vector has three forms: in a row, in a row with commas, and upright. */
.stamp.vector { gap: var(--counter-gap); padding: 2px var(--counter-gap); font-size: 10px; }

/* From 860px, events stay 56px apart, and four larger digits and their commas take 51px. */
@container (min-width: 860px) {
  .stamp.vector { gap: 0; font-size: 11.5px; }
  .stamp span + span::before { content: ","; margin-inline: var(--comma-margin); font-weight: 400; }
}

/* A diagram is tight if a row may not fit. That's one with four counters, or any on a phone. */
.four-counters { container-name: tight; }

@media (max-width: 640px) {
  .diagram:not(.thumbnail) { container-name: tight; --upright-lift: 14px; }
}

/* At 700px, events can be 45px apart, and a row of four counters takes 41px. So up to that width,
   which takes in every phone, a tight diagram's vectors stand upright. Its lanes make room for two
   stamps that face each other: each has its lift, a 1px outline, and 11px for each counter, which
   is a 10px digit and a share of the padding. With four counters that's 132px, or 118px on a phone. */
@container tight (max-width: 700px) {
  .stamp.vector { flex-direction: column; gap: 0; padding: 1px 3px; line-height: 1; }

  .plot {
    --lift: var(--upright-lift);
    --lane-height: max(96px, 2 * (var(--lift) + var(--lanes) * 11px + 1px));
  }
}

/* High contrast would take away every fill and shadow, so the diagram takes the theme's colors itself.
   A printout doesn't, since a dark theme's white ink wouldn't show on paper. */
@media screen and (forced-colors: active) {
  .diagram, .definitions {
    --sheet: Canvas;
    --card: Canvas;
    --grid: Canvas;
    --ink: CanvasText;
    --lane: CanvasText;
    --border: CanvasText;
    --muted-foreground: CanvasText;
    --asked: CanvasText;
    --on-asked: Canvas;
    --ring: Highlight;
    forced-color-adjust: none;
  }

  /* A lit line is stronger, and a process's line runs over it, as an arrow does. */
  .stroke:is(.past, .future, .chain) { stroke: color-mix(in oklab, var(--tone) 70%, Canvas); }
  .lane, .spot { z-index: 1; }
  .stamp { background: Canvas; }

  /* An asked event is solid, and a counted one has a thick ring. */
  .event.counted:not(.asked) {
    background: radial-gradient(closest-side, Canvas 70%, CanvasText 74%) border-box;
    box-shadow: 0 0 0 1px CanvasText;
  }
}
