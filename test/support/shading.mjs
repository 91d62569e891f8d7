// Looks for a past's and a future's shading in a photograph of a diagram.
import assert from "node:assert/strict";
import { distanceToLine, isNearBox, range } from "./lines.mjs";

// Gold shading makes the paper warmer by at least this much, and blue makes it as much cooler.
const leastTint = 12;

const warmth = ([red, , blue]) => red - blue;

// Fails unless bare paper is tinted just where it's meant to be. Returns each shading that it saw.
export function checkShading(picture, where) {
  const tintAt = (place) => {
    const tint = warmth(picture.colorAt(place)) - warmth(picture.paper);
    return tint >= leastTint ? "past" : tint <= -leastTint ? "future" : "no";
  };
  const kindAt = (place) => picture.shades.find(({ corners }) => isInside(place, corners))?.kind ?? "no";

  // A few places fall on the paper's dots or on a shading's edge, so a sliver can't be judged.
  const areas = [...Map.groupBy(barePlaces(picture), kindAt)].filter(([, places]) => places.length >= 30);
  return areas.map(([kind, places]) => {
    const share = places.filter((place) => tintAt(place) === kind).length / places.length;
    assert.ok(share > 0.8, `${where}: ${kind} shading shows on only ${share} of its area`);
    return `${kind} shading`;
  });
}

// Places between the lanes that have no line or clock on them.
function barePlaces({ box, events, stamps, lines }) {
  const grid = range(12, box.width - 12, 5).flatMap((x) => range(12, box.height - 12, 5).map((y) => ({ x, y })));
  return grid.filter((place) =>
    events.every((event) => Math.abs(event.y - place.y) > event.radius + 6)
    && !stamps.some((stamp) => isNearBox(place, stamp))
    && lines.every((line) => distanceToLine(place, line) > 8));
}

// A ray from inside an outline crosses it an odd number of times.
function isInside({ x, y }, corners) {
  const crossed = corners.filter((one, at) => {
    const other = corners.at(at - 1);
    return (one.y > y) !== (other.y > y) && x < one.x + (other.x - one.x) * (y - one.y) / (other.y - one.y);
  });
  return crossed.length % 2 === 1;
}
