#!/usr/bin/env node
// Photographs the built page, and checks that what a diagram's markup says is what a student sees:
// each process has a line, each name and counter can be read, each arrow has a head that points at
// its receive, each lit line has its color, a past or a future is shaded, and a backward route is
// dotted. The page tests go by the markup, so they would miss a style that hid those.
import assert from "node:assert/strict";
import { withSite } from "./support/chromium.mjs";
import { checkLanes, checkLooks, checkWriting } from "./support/contrast.mjs";
import { checkLines } from "./support/lines.mjs";
import { askedNames, count, describeDiagram, press } from "./support/page.mjs";
import { checkShading } from "./support/shading.mjs";
import { inspector } from "./support/sight.mjs";
import { backwardAnswer } from "./support/student.mjs";
import { drawHistory } from "./support/typing.mjs";

const devices = [
  { width: 1280, scheme: "light", motion: "no-preference", seed: 1 },
  { width: 1280, scheme: "dark", motion: "reduce", seed: 2 },
  { width: 390, scheme: "light", motion: "reduce", seed: 3 },
  { width: 390, scheme: "dark", motion: "no-preference", seed: 4 },
  { width: 1280, scheme: "light", medium: "high contrast", seed: 5 },
  { width: 1280, scheme: "dark", medium: "high contrast", seed: 6 },
  { width: 360, scheme: "light", medium: "high contrast", seed: 7 },
  { width: 360, scheme: "dark", medium: "high contrast", seed: 8 },
  { width: 720, scheme: "light", medium: "paper", seed: 10 },
];

// Goes through every screen that has a diagram.
async function tour(page, device) {
  const click = (label) => page.run(press, label);
  const checks = [checkLanes, checkWriting, checkLines, checkShading];
  if (device.medium === "high contrast") checks.push(checkLooks);
  const expectToSee = inspector(page, device, checks);

  // A first drill has both concurrent and ordered events, and only the ordered ones are missed here.
  await click("Large");
  await expectToSee(["message"], "a question");
  const unseen = new Set(["past", "chain"]);
  for (let number = 1; number <= 10; number++) {
    await click("Concurrent");
    const kind = await page.run(count, ".outcome.right") ? "past" : "chain";
    if (unseen.delete(kind)) await expectToSee(["message", kind], `an answer with a ${kind}`);
    await click(number < 10 ? "Next" : "See how you did");
  }
  assert.deepEqual([...unseen], []);
  await expectToSee(["message", "chain"], "the report");

  // A route's step can be too short to show between its events, so this may take a few routes.
  await click("Ten more");
  const undotted = new Set(["against", "trail"]);
  for (let number = 1; undotted.size > 0; number++) {
    assert.ok(number <= 30, `${JSON.stringify(device)}: no ${[...undotted]} line was seen`);
    const diagram = await page.run(describeDiagram, "main .diagram", 0);
    await click(backwardAnswer(diagram, await page.run(askedNames)));
    if (await page.run(count, "main .against")) {
      for (const kind of await expectToSee(["message"], "a backward route")) undotted.delete(kind);
    }
    for (const label of number % 10 ? ["Next"] : ["See how you did", "Ten more"]) await click(label);
  }

  // Pressing a first event twice counts none, and a clock of zeros has no false trail on its past.
  await click("Fill in clocks");
  const firsts = ["A1", "B1", "C1", "D1"];
  for (const label of firsts) await click(label);
  await expectToSee(["message"], "counted events");
  for (const label of [...firsts, "Check"]) await click(label);
  await expectToSee(["message", "past"], "a clock");

  await click("Explore");
  const { events, lines: [arrow] } = await page.run(describeDiagram, "main .diagram", 0);
  const middle = events.find(({ name }) => name.endsWith("3")).name.replace("3", "2");
  await click(middle);
  await expectToSee(["past shading", "future shading"], "an event with a past and a future");
  await click(middle);
  await click(arrow.from.name);
  await expectToSee(["message", "future"], "a picked event");
  await click(arrow.to.name);
  await expectToSee(["message", "chain"], "two picked events");

  await drawHistory(page, "A: 8, B: 8, A2 -> B3, B5 -> A7");
  for (const label of ["A2", "A7"]) await click(label);
  await expectToSee(["message", "chain"], "a typed history of 16 events");

  await click("How it works");
  await expectToSee(["message", "chain"], "the primer", "dialog .diagram");
}

await withSite(process.env.SITE, (open) => Promise.all(devices.map(async (device) => {
  const page = await open(device);
  await tour(page, device);
  await page.close();
})));
