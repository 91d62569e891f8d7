#!/usr/bin/env node
// Measures the clocks' labels. Each has to be whole, on the paper and clear of every other.
import assert from "node:assert/strict";
import { withSite } from "./support/chromium.mjs";
import { heading, measureLabels, press, push } from "./support/page.mjs";
import { ladder } from "./support/samples.mjs";

function expectClear({ paper, labels }, where) {
  assert.ok(labels.length > 0, `${where}: there are no labels`);
  for (const [at, one] of labels.entries()) {
    const isOnPaper = paper.left <= one.left && one.right <= paper.right && paper.top <= one.top && one.bottom <= paper.bottom;
    assert.ok(isOnPaper, `${where}: ${one.name}'s label leaves the paper`);
    for (const other of labels.slice(0, at)) {
      const gap = Math.max(one.left - other.right, other.left - one.right, one.top - other.bottom, other.top - one.bottom);
      assert.ok(gap > 0, `${where}: ${one.name}'s label covers ${other.name}'s`);
    }
  }
}

async function checkLadder(open) {
  const page = await open({ rest: ladder });
  const clocks = { D1: "0001", D2: "0002", C1: "0014", B1: "0144", A1: "1444" };
  const numbers = { D1: "1", D2: "2", C1: "5", B1: "9", A1: "13" };
  const steps = [
    ["as linked", clocks, () => page.run(heading)],
    ["dragged", clocks, () => page.run(push, "A4", "ArrowLeft")],
    ["on Lamport", numbers, () => page.run(press, "Lamport")],
  ];

  for (const [state, expected, step] of steps) {
    await step();
    for (const width of [360, 640, 641, 667, 740, 784, 1021, 1024, 1051, 1280]) {
      await page.resize(width);
      const [diagram] = await page.run(measureLabels, ".diagram");
      expectClear(diagram, `the ladder ${state}, at ${width} pixels`);
      for (const [name, text] of Object.entries(expected)) {
        assert.equal(diagram.labels.find((label) => label.name === name).text, text);
      }
    }
  }

  await page.close();
}

async function checkDrill(open) {
  const page = await open({ width: 641 }), click = (label) => page.run(press, label);
  for (const label of ["Large", "Fill in clocks"]) await click(label);
  for (let number = 1; number <= 10; number++) {
    for (const label of ["A1", "B1", "C1", "D1", "Check"]) await click(label);
    await page.run(heading);
    expectClear((await page.run(measureLabels, ".diagram"))[0], `question ${number} at 641 pixels`);
    await click(number < 10 ? "Next" : "See how you did");
  }

  await page.close();
}

await withSite(process.env.SITE, async (open) => {
  await checkLadder(open);
  await checkDrill(open);
});
