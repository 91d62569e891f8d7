#!/usr/bin/env node
// Photographs diagrams in high contrast and on paper, where a browser drops or replaces colors.
import assert from "node:assert/strict";
import { withSite } from "./support/chromium.mjs";
import { checkLanes, checkLooks } from "./support/contrast.mjs";
import { checkLines } from "./support/lines.mjs";
import { askedNames, describeDiagram, fillIn, press } from "./support/page.mjs";

async function visit(open, device) {
  const page = await open(device), click = (label) => page.run(press, label);

  async function expectToSee(kinds, screen) {
    const where = `${JSON.stringify(device)}, ${screen}`;
    await page.run(() => document.activeElement.blur());
    const diagram = await page.run(describeDiagram, "main .diagram", 0);
    const picture = { ...diagram, ...device, colorAt: await page.photograph(diagram.box) };
    checkLanes(picture, where);
    const seen = [...checkLines(picture, where), ...checkLooks(picture, where)];
    for (const kind of kinds) assert.ok(seen.includes(kind), `${where}: no ${kind} was seen`);
  }

  await expectToSee(["asked event", "plain event"], "a question");
  await click("Concurrent");
  await expectToSee(["asked event", "plain event"], "an answered question");

  await click("Explore");
  await click("Edit history");
  await page.run(fillIn, "A: 2, B: 2, A1 -> B1");
  await click("Draw it");
  await expectToSee(["message"], "the small history");
  for (const name of ["A2", "B2"]) await click(name);
  await expectToSee(["message", "asked event", "plain event"], "two picked events");

  // Nobody counts events on paper.
  if (device.medium !== "paper") {
    await click("Fill in clocks");
    const [asked] = await page.run(askedNames);
    await click(asked.startsWith("A") ? "B1" : "A1");
    await expectToSee(["asked event", "counted event", "plain event"], "a counted event");
  }

  await page.close();
}

await withSite(process.env.SITE, async (open) => {
  await visit(open, { medium: "high contrast", scheme: "light" });
  await visit(open, { medium: "high contrast", scheme: "dark" });
  await visit(open, { medium: "paper", scheme: "light" });
});
