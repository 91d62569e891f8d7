#!/usr/bin/env node
// Presses the buttons that lay out a diagram, thousands of times, and measures each picture at rest.
// No arrow may pass through an event other than its own two. The layout only has a rough idea of
// the style sheet's sizes, so this goes by the browser's.
import assert from "node:assert/strict";
import { withSite } from "./support/chromium.mjs";
import { distanceToLine } from "./support/lines.mjs";
import { press, pressAndMeasure, texts } from "./support/page.mjs";
import { typeHistory } from "./support/typing.mjs";

const shaftWidth = 2;

// In a stretch that can be seen, some event moves at least this many pixels.
const visibleMove = 10;

function expectClear({ events, arrows }, where) {
  assert.ok(arrows.length > 0, `${where}: there are no arrows`);
  for (const arrow of arrows) {
    const ends = [arrow.from.name, arrow.to.name];
    for (const event of events.filter(({ name }) => !ends.includes(name))) {
      const isClear = distanceToLine(event, arrow) > event.radius + shaftWidth / 2;
      assert.ok(isClear, `${where}: the arrow from ${ends.join(" to ")} runs under ${event.name}`);
    }
  }
}

function expectStretch(before, after, where) {
  for (const picture of [before, after]) expectClear(picture, where);
  const history = ({ events, arrows }) => ({
    clocks: events.map(({ name, clock }) => [name, clock]),
    arrows: arrows.map(({ from, to }) => [from.name, to.name]),
  });
  assert.deepEqual(history(after), history(before), `${where}: the stretch changed the history`);
  const hasMoved = after.events.some(({ x }, at) => Math.abs(x - before.events[at].x) >= visibleMove);
  assert.ok(hasMoved, `${where}: the stretch can't be seen`);
}

async function sitDrills(page, where) {
  for (let count = 1; count <= 200; count++) {
    const asked = await page.run(pressAndMeasure, "Concurrent");
    const stretched = await page.run(pressAndMeasure, "Stretch");
    expectStretch(asked, stretched, `${where}, question ${count}`);
    for (const label of count % 10 ? ["Next"] : ["See how you did", "Ten more"]) await page.run(press, label);
  }
}

async function explore(page, where) {
  await page.run(press, "Explore");
  for (let count = 1; count <= 1000; count++) {
    const fresh = await page.run(pressAndMeasure, "New history");
    const stretched = await page.run(pressAndMeasure, "Stretch it");
    expectStretch(fresh, stretched, `${where}, history ${count}`);
  }
}

// These have room, so the page has nothing to own up to. The second has only two processes.
const typed = [
  "A: 4, B: 7, C: 4, A1 -> B2, B1 -> A2, B4 -> C3, B5 -> A4, C2 -> B7",
  "A: 7, B: 6, A1 -> B6, B1 -> A7, A3 -> B3",
];

async function bringDiagrams(page, where) {
  for (const text of typed) {
    await typeHistory(page, text);
    let before = await page.run(pressAndMeasure, "Draw it");
    for (let count = 1; count <= 200; count++) {
      const after = await page.run(pressAndMeasure, "Stretch it");
      expectStretch(before, after, `${where}, stretch ${count} of ${text}`);
      before = after;
    }

    await page.run(press, "Quiz me");
    for (let count = 1; count <= 8; count++) {
      const asked = await page.run(pressAndMeasure, "Concurrent");
      expectStretch(asked, await page.run(pressAndMeasure, "Stretch"), `${where}, question ${count} on ${text}`);
      await page.run(press, count < 8 ? "Next" : "See how you did");
    }
    assert.deepEqual(await page.run(texts, ".alert"), []);
    await page.run(press, "Leave quiz");
  }
}

// A picture is tightest at 360 pixels, where three lanes are closer than four, and at 641, where the
// circles grow to their full size.
const screens = [[1280, "Large"], [641, "Large"], [360, "Large"], [360, "Medium"]];

await withSite(process.env.SITE, (open) => Promise.all(screens.map(async ([width, size], seed) => {
  const page = await open({ width, scheme: "light", motion: "reduce", seed });
  await page.run(press, size);
  for (const visit of [sitDrills, explore, bringDiagrams]) await visit(page, `${size} at ${width} pixels`);
  await page.close();
})));
