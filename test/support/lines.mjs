// Looks for a diagram's lines in a photograph of it. All lengths are in the page's pixels.
import assert from "node:assert/strict";

// The page's words call a chain green and a past gold. Shading is too faint to pass, even on a lane.
const tones = {
  chain: ([red, green, blue]) => green > red + 30 && green > blue + 15,
  past: ([red, green, blue]) => red > blue + 60 && green > blue + 30,
  future: ([red, green, blue]) => blue > red + 40 && green > red + 20 && blue > green,
};

// The lines of a backward route are drawn in red dots.
const dottedKinds = ["trail", "against"];
const isRed = ([red, green, blue]) => red > green + 60 && red > blue + 40 && blue > green - 20;

const inks = {
  light: (color) => Math.max(...color) < 120,
  dark: (color) => Math.min(...color) > 160,
};

// An arrowhead lies within this distance of its event's edge.
const headRoom = 14;

// A place this far from an event's edge has none of its halo on it, or beside it.
const haloRoom = 8;

// Any part of a dotted line that's this long has some of a dot, and some of a gap.
const dotRoom = 12;

// Fails if a line looks wrong. Returns the kind of each line that was clear enough to judge.
export function checkLines(picture, where) {
  return picture.lines.flatMap((line) => {
    const name = `${where}: the ${line.kind} line from ${line.from.name} to ${line.to.name}`;
    if (line.kind === "message") return checkArrow(line, picture, name) ? [line.kind] : [];
    if (dottedKinds.includes(line.kind)) return checkDotted(line, picture, name) ? [line.kind] : [];
    return line.kind in tones && checkLit(line, picture, name) ? [line.kind] : [];
  });
}

function checkLit(line, picture, name) {
  // Other arrows may cross it. A false trail's dots may lie on a past, but never on a chain.
  const over = picture.lines.filter((other) => other.kind === "message"
    ? !hasSameEnds(other, line)
    : line.kind !== "chain" && dottedKinds.includes(other.kind));
  const share = shareWith(tones[line.kind], line, picture, over);
  assert.ok(share === null || share > 0.9, `${name} isn't lit`);
  return share !== null;
}

// The dots lie under an arrow's shaft and head, so they're looked for beside the shaft.
function checkDotted(line, { events, stamps, lines, colorAt }, name) {
  const isAlong = (other) => hasSameEnds(other, line) || hasSameEnds(other, { from: line.to, to: line.from });
  const over = lines.filter((other) => other.kind === "chain" || !(other.kind in tones || isAlong(other)));
  const receive = lines.find((other) => other.kind === "message" && isAlong(other))?.to;
  const isCovered = (place) =>
    events.some((event) => distance(event, place) < event.radius + (event.name === receive?.name ? headRoom : 1))
    || stamps.some((box) => isNearBox(place, box))
    || over.some((other) => distanceToLine(place, other) < 9);

  const parts = range(0, distance(line.from, line.to) - dotRoom, 1)
    .map((start) => range(start, start + dotRoom, 0.5))
    .filter((part) => !part.some((along) => isCovered(beside(line, along, 0))));
  const hasDot = (along) => [-1.5, 1.5].every((aside) => isRed(colorAt(beside(line, along, aside))));
  for (const part of parts) {
    assert.ok(part.some(hasDot), `${name} has no dots`);
    assert.ok(!part.every(hasDot), `${name} is solid`);
  }

  return parts.length > 0;
}

function checkArrow(line, picture, name) {
  assert.ok(shareWith(inks[picture.scheme], line, picture, []) > 0.9, `${name} has no shaft`);
  for (const [kind, hasTone] of Object.entries(tones)) {
    const lit = picture.lines.filter((other) => other.kind === kind);
    assert.ok(!shareWith(hasTone, line, picture, lit), `${name} looks like part of a ${kind}`);
  }

  // Where another arrow crosses close to an end, there's no telling whose ink is whose.
  const backward = { from: line.to, to: line.from };
  const ends = [line, backward].flatMap((way) => nearStart(way).map((along) => beside(way, along, 0)));
  const others = picture.lines.filter((other) => other.kind === "message" && other !== line);
  if (others.some((other) => ends.some((place) => distanceToLine(place, other) < 5))) return false;

  const head = inkWidths(backward, picture), tail = inkWidths(line, picture);
  assert.ok(Math.max(...head) >= 4.5, `${name} has no head: ${head}`);
  assert.ok(Math.max(...tail) <= 3, `${name} has a head at its send: ${tail}`);

  // Going out from the receive, a head widens slowly from its tip, and ends sharply at its base.
  const widenings = head.map((width, at) => width - (head[at - 2] ?? Math.min(...head)));
  const isPointed = Math.max(...widenings) < -Math.min(...widenings);
  assert.ok(isPointed, `${name} has its head the wrong way round: ${head}`);
  return true;
}

// Of the part of a line that's clear of events, clocks, its own head and the lines in `over`, the
// share that has a color on or beside it. It's null if no part is, as between two events that touch.
function shareWith(hasColor, line, { events, stamps, colorAt }, over) {
  const isCovered = (place) =>
    events.some((event) => distance(event, place) < event.radius + haloRoom)
    || stamps.some((box) => isNearBox(place, box))
    || over.some((other) => distanceToLine(place, other) < 10);
  const end = distance(line.from, line.to) - line.to.radius - headRoom;
  const clear = range(0, end, 1).filter((along) => !isCovered(beside(line, along, 0)));
  const colored = clear.filter((along) =>
    range(-2.5, 2.5, 0.5).some((aside) => hasColor(colorAt(beside(line, along, aside)))));
  return clear.length === 0 ? null : colored.length / clear.length;
}

// How wide the ink is at each step out from a line's first event. Only ink that's on both sides of
// the line counts, so another line that passes close by adds nothing.
function inkWidths(line, { colorAt, scheme }) {
  const hasInk = (along, aside) => inks[scheme](colorAt(beside(line, along, aside)));
  return nearStart(line).map((along) =>
    2 * (range(0, 8, 0.25).find((aside) => !hasInk(along, aside) || !hasInk(along, -aside)) ?? 8));
}

const nearStart = (line) => range(line.from.radius + 1.5, line.from.radius + headRoom, 0.5);
const hasSameEnds = (one, other) => one.from.name === other.from.name && one.to.name === other.to.name;
const distance = (one, other) => Math.hypot(other.x - one.x, other.y - one.y);

export function range(from, to, step) {
  const size = Math.max(Math.floor((to - from) / step) + 1, 0);
  return Array.from({ length: size }, (_, at) => from + at * step);
}

// The place that's so far along a line, and so far to one side of it.
function beside({ from, to }, along, aside) {
  const dx = (to.x - from.x) / distance(from, to), dy = (to.y - from.y) / distance(from, to);
  return { x: from.x + along * dx - aside * dy, y: from.y + along * dy + aside * dx };
}

export function distanceToLine(place, line) {
  const { from, to } = line, length = distance(from, to);
  const along = ((place.x - from.x) * (to.x - from.x) + (place.y - from.y) * (to.y - from.y)) / length;
  return distance(place, beside(line, Math.min(Math.max(along, 0), length), 0));
}

export function isNearBox({ x, y }, box) {
  return x > box.x - 4 && x < box.x + box.width + 4 && y > box.y - 4 && y < box.y + box.height + 4;
}
