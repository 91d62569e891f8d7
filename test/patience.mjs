#!/usr/bin/env node
// Times each press that searches for a picture, on the histories that leave it the least room. Those
// use up the whole search, and still have to be answered within a second.
import assert from "node:assert/strict";
import { withSite } from "./support/chromium.mjs";
import { follow, press, texts } from "./support/page.mjs";
import { typeHistory } from "./support/typing.mjs";

const histories = [
  "A: 8, B: 8, A8 -> B1",
  "A: 1, B: 7, C: 8, A1 -> B1, B2 -> C1, C8 -> B3",
  "A: 4, B: 8, C: 4, A1 -> C4, A2 -> B1, B8 -> C3, A3 -> C1, C2 -> A4",
  "A: 5, B: 6, C: 4, A4 -> C3, B1 -> C4, B2 -> A2, B4 -> A5, B5 -> C2, B6 -> A3, C1 -> A1",
  "A: 8, B: 8, A1 -> B8, B1 -> A8, A2 -> B7, B2 -> A7, A3 -> B6, B3 -> A6, A4 -> B5, B4 -> A5",
  "A: 2, B: 6, C: 6, D: 2, A1 -> D2, D1 -> A2, B1 -> C1, C2 -> B2, B3 -> C6, C3 -> B6, B4 -> C4, C5 -> B5",
  "A: 8, B: 8, A1 -> B8, B1 -> A8, A2 -> B2, B3 -> A3, A4 -> B4, B5 -> A5, A6 -> B6, B7 -> A7",
];

await withSite(process.env.SITE, async (open) => {
  const page = await open({ width: 1280, scheme: "light", motion: "reduce", seed: 1 });

  // Takes a step, and returns the heading that it leads to.
  async function timed(history, step, argument) {
    const start = await page.secondsBusy();
    await page.run(step, argument);
    const [heading] = await page.run(texts, "main h2");
    const seconds = await page.secondsBusy() - start;
    assert.ok(seconds < 1, `${argument} took ${seconds} s on ${history}`);
    return heading;
  }

  await page.run(press, "Explore");
  for (const history of histories) {
    await typeHistory(page, history);
    for (const label of ["Draw it", "Stretch it", "Quiz me", "Concurrent", "Stretch it", "Leave quiz", "Share"]) {
      await timed(history, press, label);
    }

    const [explore, quiz] = await page.run(texts, "dialog code");
    assert.match(await timed(history, follow, quiz), /before, after or concurrent/);
    assert.equal(await timed(history, follow, explore), "Pull a history around");
  }

  // A text of a megabyte is refused as quickly.
  await typeHistory(page, `A: 2, B: 2${", A1 -> B1".repeat(100_000)}`);
  await timed("a long text", press, "Draw it");
  assert.match((await page.run(texts, "[role=alert]"))[0], /uses A1 again/);
  await page.close();
});
