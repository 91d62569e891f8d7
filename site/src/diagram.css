.diagram {
  --size: 32px;
  --lift: 23px;
  --lane-height: 96px;
  --margin: 4%;
  --label: 40px;
  --counter-gap: 3px;
  --comma-margin: -1px;
  position: relative;
  overflow: hidden;
  container-type: inline-size;
  border-radius: 12px;
  background: radial-gradient(var(--grid) 1px, transparent 1.2px) 0 0 / 16px 16px, var(--sheet);
  user-select: none;
}

/* The line is a border, since a printer drops backgrounds. */
.lane {
  position: absolute;
  inset-inline: var(--label) 0;
  margin-top: -1px;
  border-bottom: 2px solid var(--lane);
}

.lane b {
  position: absolute;
  right: 100%;
  width: var(--label);
  translate: 0 -50%;
  color: var(--muted-foreground);
  font: italic 600 1.25rem var(--font-heading);
  text-align: center;
}

.plot {
  position: relative;
  height: calc(var(--lanes) * var(--lane-height));
  margin-inline: calc(var(--label) + var(--margin)) var(--margin);
}

.plot svg { position: absolute; inset: 0; width: 100%; height: 100%; overflow: visible; }
.shading polygon { fill: var(--tone); opacity: 0.12; animation: appear 0.5s; }

.message { stroke: var(--ink); stroke-width: 2; }
.definitions { position: absolute; width: 0; height: 0; }
marker path { fill: var(--ink); }

.past, [data-tone="past"] { --tone: var(--past); }
.future, [data-tone="future"] { --tone: var(--future); }
.chain, [data-tone="chain"] { --tone: var(--right); }
.trail, .against, [data-tone="trail"], [data-tone="against"] { --tone: var(--wrong); }

/* Strokes are opaque tints, so that they don't darken where they overlap. */
.stroke {
  stroke: color-mix(in oklab, var(--tone) 45%, var(--sheet));
  stroke-width: 8;
  stroke-linecap: round;
  animation: appear 0.5s;
}

/* A chain is drawn one link at a time, in the direction that news travels. */
.stroke.chain {
  stroke: color-mix(in oklab, var(--tone) 58%, var(--sheet));
  stroke-width: 12;
  animation: travel 0.22s calc(var(--order) * 0.22s) linear backwards;
}

.stroke.trail, .stroke.against { stroke: var(--tone); stroke-width: 5; stroke-dasharray: 0 10; }
.stroke.against { stroke-width: 8; stroke-dasharray: 0 12; }

.spot { position: absolute; }

.event {
  position: absolute;
  display: grid;
  place-items: center;
  width: var(--size);
  height: var(--size);
  min-height: 0;
  padding: 0;
  translate: -50% -50%;
  border: 2px solid var(--tone, var(--ink));
  border-radius: 50%;
  background: var(--card);
  color: var(--ink);
  font-size: calc(var(--size) * 0.39);
  font-weight: 700;
  line-height: 1;
  opacity: 1;
  print-color-adjust: exact;
  transition: box-shadow 0.15s, background 0.15s;
}

/* This makes a small event easier to hit with a finger. */
.event::after { content: ""; position: absolute; inset: -12px -3px; }
.draggable .event { cursor: grab; touch-action: pan-y; }
.draggable .event:active { cursor: grabbing; }
.event:disabled { cursor: default; }
.event:enabled:hover { box-shadow: 0 0 0 5px color-mix(in oklab, var(--asked) 22%, transparent); }

.event.counted { border-color: var(--asked); background: color-mix(in oklab, var(--asked) 22%, var(--card)); }

.event.asked {
  border-color: var(--asked);
  background: var(--asked);
  color: var(--on-asked);
  box-shadow: 0 0 0 5px color-mix(in oklab, var(--asked) 22%, transparent);
}

.stamp {
  position: absolute;
  bottom: var(--lift);
  display: flex;
  gap: var(--counter-gap);
  padding: 2px var(--counter-gap);
  translate: -50%;
  border-radius: 5px;
  background: color-mix(in oklab, var(--card) 82%, transparent);
  box-shadow: 0 0 0 1px var(--border);
  color: var(--muted-foreground);
  font: 600 10px / 1.15 var(--font-mono);
  pointer-events: none;
  animation: appear 0.5s;
}

.stamp.lamport { padding: 1px 5px; font-size: 13px; }
.stamp.below { top: var(--lift); bottom: auto; }
.stamp.asked { box-shadow: 0 0 0 1.5px var(--asked); color: var(--asked); }

/* There's only room for commas when the events can't come closer than a clock's width. */
@container (min-width: 860px) {
  .stamp { gap: 0; font-size: 11.5px; }
  .stamp span + span::before { content: ","; margin-inline: var(--comma-margin); font-weight: 400; }
}

/* Events can come closer than four counters' width here, so those clocks stand upright. */
@media (width > 640px) {
  @container (max-width: 700px) {
    .four-counters .plot { --lift: 21px; --lane-height: 132px; }
    .four-counters .stamp.vector { flex-direction: column; gap: 0; padding: 1px 3px; line-height: 1; }
  }
}

/* A crowded history's events come closer together, and neither they nor their clocks may overlap. */
.crowded { --size: 30px; --counter-gap: 2px; --comma-margin: -1.5px; }
.crowded.thumbnail { --size: 18px; }
.crowded.thumbnail .event { font-size: 9px; }

.thumbnail { --size: 22px; --label: 22px; --lane-height: 48px; }
.thumbnail .lane b { font-size: 0.95rem; }
.thumbnail .event { border-width: 1.5px; font-size: 10px; }
.thumbnail .message { stroke-width: 1.5; }
.thumbnail .stroke { stroke-width: 6; }

@keyframes appear { from { opacity: 0; } }

@keyframes travel {
  from { opacity: 0; stroke-dasharray: 0 1; }
  5% { opacity: 1; }
  to { stroke-dasharray: 1 1; }
}

/* Events can be 22 pixels apart here, so the clocks stand upright. */
@media (max-width: 640px) {
  .diagram:not(.thumbnail) { --size: 22px; --lift: 14px; --lane-height: max(96px, var(--lanes) * 22px + 30px); --label: 18px; }
  .diagram.crowded { --size: 19px; }
  .crowded .event { font-size: 9px; }
  .lane b { font-size: 0.95rem; }
  .event { border-width: 1.5px; font-size: 10px; }
  .message { stroke-width: 1.5; }
  .stroke { stroke-width: 6; }
  .stroke.chain { stroke-width: 9; }
  .stamp { flex-direction: column; gap: 0; padding: 1px 3px; font-size: 10px; line-height: 1; }
  .stamp.lamport { padding: 2px 1px; min-width: 14px; font-size: 11px; text-align: center; }
}

/* High contrast would take away every fill and shadow, so the diagram takes the theme's colors itself.
   A printout doesn't, since a dark theme's white ink wouldn't show on paper. */
@media screen and (forced-colors: active) {
  .diagram, .definitions {
    --sheet: Canvas;
    --card: Canvas;
    --grid: Canvas;
    --ink: CanvasText;
    --lane: CanvasText;
    --border: CanvasText;
    --muted-foreground: CanvasText;
    --asked: CanvasText;
    --on-asked: Canvas;
    --ring: Highlight;
    forced-color-adjust: none;
  }

  /* A lit line is stronger, and a process's line runs over it, as an arrow does. */
  .stroke:is(.past, .future, .chain) { stroke: color-mix(in oklab, var(--tone) 70%, Canvas); }
  .lane, .spot { z-index: 1; }
  .stamp { background: Canvas; }

  /* An asked event is solid, and a counted one has a thick ring. */
  .event.counted:not(.asked) {
    background: radial-gradient(closest-side, Canvas 70%, CanvasText 74%) border-box;
    box-shadow: 0 0 0 1px CanvasText;
  }
}
