#!/usr/bin/env node
// Measures the clocks' labels. Each has to be whole, on the paper and clear of every other.
import assert from "node:assert/strict";
import { withSite } from "./support/chromium.mjs";
import { heading, measureLabels, press, push } from "./support/page.mjs";
import { ladder } from "./support/samples.mjs";
import { drawHistory } from "./support/typing.mjs";

// Room mustn't be made by shrinking the digits below these sizes.
function leastSize({ isVector }, paper, width) {
  if (isVector) return paper.width >= 860 ? 11.5 : 10;
  return width > 640 ? 13 : 11;
}

function expectClear({ paper, labels }, state, width) {
  const where = `${state}, at ${width} pixels`;
  assert.ok(labels.length > 0, `${where}: there are no labels`);
  for (const [at, one] of labels.entries()) {
    assert.ok(one.size >= leastSize(one, paper, width), `${where}: ${one.name}'s digits are too small`);
    const isOnPaper = paper.left <= one.left && one.right <= paper.right && paper.top <= one.top && one.bottom <= paper.bottom;
    assert.ok(isOnPaper, `${where}: ${one.name}'s label leaves the paper`);
    for (const other of labels.slice(0, at)) {
      const gap = Math.max(one.left - other.right, other.left - one.right, one.top - other.bottom, other.top - one.bottom);
      assert.ok(gap > 0, `${where}: ${one.name}'s label covers ${other.name}'s`);
    }
  }
}

async function checkLadder(open) {
  const page = await open({ rest: ladder });
  const clocks = { D1: "0001", D2: "0002", C1: "0014", B1: "0144", A1: "1444" };
  const numbers = { D1: "1", D2: "2", C1: "5", B1: "9", A1: "13" };
  const steps = [
    ["as linked", clocks, () => page.run(heading)],
    ["dragged", clocks, () => page.run(push, "A4", "ArrowLeft")],
    ["on Lamport", numbers, () => page.run(press, "Lamport")],
  ];

  for (const [state, expected, step] of steps) {
    await step();
    for (const width of [360, 640, 641, 667, 740, 784, 1021, 1024, 1051, 1280]) {
      await page.resize(width);
      const [diagram] = await page.run(measureLabels, ".diagram");
      expectClear(diagram, `the ladder ${state}`, width);
      for (const [name, text] of Object.entries(expected)) {
        assert.equal(diagram.labels.find((label) => label.name === name).text, text);
      }
    }
  }

  await page.close();
}

async function checkDrill(open) {
  const page = await open({ width: 641 }), click = (label) => page.run(press, label);
  for (const label of ["Large", "Fill in clocks"]) await click(label);
  for (let number = 1; number <= 10; number++) {
    for (const label of ["A1", "B1", "C1", "D1"]) await click(label);
    const [waiting] = await page.run(measureLabels, ".diagram");
    await click("Check");
    await page.run(heading);
    const [answered] = await page.run(measureLabels, ".diagram");
    expectClear(answered, `question ${number}`, 641);
    assert.equal(answered.paper.height, waiting.paper.height, "the labels moved the events");
    await click(number < 10 ? "Next" : "See how you did");
  }

  await page.close();
}

// Two histories with so many processes and events. One is a single chain, which has the largest
// Lamport numbers. In the other, B's vectors hang down toward C's, and D's toward the paper's edge.
function histories(processCount, eventCount) {
  const lanes = [..."ABCD".slice(0, processCount)].map((letter, at) =>
    ({ letter, size: Math.floor((eventCount + at) / processCount) }));
  const sizes = lanes.map(({ letter, size }) => `${letter}: ${size}`);
  const chain = lanes.slice(1).map(({ letter }, at) => `${lanes[at].letter}${lanes[at].size} -> ${letter}1`);
  const rungs = ["A1 -> B1", "A2 -> B2", "A3 -> B3", ...(processCount === 4 ? ["C1 -> D1", "C2 -> D2"] : [])];
  return [["Lamport", chain], ["Vector", rungs]].map(([kind, arrows]) =>
    ({ lanes, kind, text: [...sizes, ...arrows].join(", ") }));
}

// It's proved that a drawing keeps a least gap between a process's events, which is smaller if there
// are over 14. So labels are at their closest when all the events are pushed to one side.
async function checkEveryWidth(open) {
  const page = await open({}), click = (label) => page.run(press, label), states = [];

  // Copies of the diagrams are kept, so that one pass through the widths can measure them all.
  async function keep(state) {
    await page.run(heading);
    await page.run(() => { (window.copies ??= []).push(document.querySelector(".diagram").cloneNode(true)); });
    states.push(state);
  }

  await click("Explore");
  for (const { lanes, kind, text } of [2, 3, 4].flatMap((count) => [...histories(count, 14), ...histories(count, 16)])) {
    await drawHistory(page, text);
    await click(kind);
    for (const key of ["ArrowLeft", "ArrowRight"]) {
      for (const { letter, size } of lanes) await page.run(push, letter + (key === "ArrowLeft" ? size : 1), key);
      await keep(`${text}, on ${kind} after ${key}`);
    }
  }

  await click("How it works");
  states.push("How it works");

  // They're laid out and not painted, which is quicker.
  await page.run(() => {
    document.querySelector("main .diagram").replaceWith(...window.copies);
    for (const element of document.querySelectorAll("html, dialog")) element.style.visibility = "hidden";
  });

  // The page is no wider than 1320 pixels.
  for (let width = 360; width <= 1321; width++) {
    await page.resize(width);
    const diagrams = await page.run(measureLabels, ".diagram");
    assert.equal(diagrams.length, states.length);
    for (const [at, diagram] of diagrams.entries()) expectClear(diagram, states[at], width);
  }

  await page.close();
}

await withSite(process.env.SITE, async (open) => {
  await checkLadder(open);
  await checkDrill(open);
  await checkEveryWidth(open);
});
