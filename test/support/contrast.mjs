// Looks in a photograph of a diagram for what has to stand out, whatever its colors.
import assert from "node:assert/strict";
import { distanceToLine, isNearBox, range } from "./lines.mjs";

// WCAG's ratio, which runs from 1 for the same color to 21 for black and white.
function contrast(one, other) {
  const [darker, lighter] = [one, other].map(luminance).sort((a, b) => a - b);
  return (lighter + 0.05) / (darker + 0.05);
}

function luminance(color) {
  const [red, green, blue] = [...color].map((part) => (part / 255) ** 2.2);
  return 0.2126 * red + 0.7152 * green + 0.0722 * blue;
}

// Fails unless a line runs through each process's events, from one side to the other. In ordinary
// colors it's faint, and a lit line may take its place.
export function checkLanes({ events, stamps, lines, plot, colorAt, medium }, where) {
  const [least, over] = medium === "high contrast"
    ? [3, lines.filter(({ kind }) => !["chain", "past", "future"].includes(kind))]
    : [1.4, lines];
  for (const [process, [{ y }]] of Map.groupBy(events, ({ name }) => name[0])) {
    const bare = range(plot.x - 4, plot.x + plot.width + 4, 1).map((x) => ({ x, y })).filter((place) =>
      events.every((event) => Math.hypot(event.x - place.x, event.y - y) > event.radius + 6)
      && !stamps.some((box) => isNearBox(place, box))
      && over.every((line) => distanceToLine(place, line) > 9));
    const seen = bare.filter(({ x }) => contrast(colorAt({ x, y }), colorAt({ x, y: y + 3 })) >= least);
    assert.ok(seen.length > 0.9 * bare.length, `${where}: process ${process} has no line`);
  }
}

// Fails unless asked, counted and plain events differ sharply, in a fifth of their area. Two events'
// names and arrows alone make much less of a difference. Returns the looks that it saw.
export function checkLooks({ events, colorAt }, where) {
  const reach = events[0].radius + 2, steps = range(-reach, reach, 0.5);
  const disc = steps.flatMap((x) => steps.map((y) => ({ x, y }))).filter(({ x, y }) => Math.hypot(x, y) <= reach);
  const colorsOf = (event) => disc.map(({ x, y }) => colorAt({ x: event.x + x, y: event.y + y }));
  for (const one of events.filter(({ look }) => look !== "plain")) {
    for (const other of events.filter(({ look }) => look !== one.look)) {
      const others = colorsOf(other);
      const share = colorsOf(one).filter((color, at) => contrast(color, others[at]) >= 3).length / disc.length;
      assert.ok(share > 0.2, `${where}: ${one.look} ${one.name} looks like ${other.look} ${other.name}: ${share}`);
    }
  }

  return events.map(({ look }) => `${look} event`);
}

// Fails unless each event's name and each counter stands out from what's behind it.
export function checkWriting({ writing, colorAt }, where) {
  for (const { text, x, y, width, height } of writing) {
    const places = range(x, x + width, 0.33).flatMap((across) =>
      range(y + height / 4, y + height * 3 / 4, 0.33).map((down) => ({ x: across, y: down })));
    const colors = places.map(colorAt).sort((one, other) => luminance(one) - luminance(other));
    const [dark, light] = [0.1, 0.9].map((share) => colors[Math.floor(share * colors.length)]);
    assert.ok(contrast(dark, light) >= 4, `${where}: ${text} is too faint to read: ${contrast(dark, light)}`);
  }
}
