#!/usr/bin/env node
// Photographs diagrams in high contrast and on paper, where a browser drops or replaces colors.
import { withSite } from "./support/chromium.mjs";
import { checkLanes, checkLooks } from "./support/contrast.mjs";
import { checkLines } from "./support/lines.mjs";
import { askedNames, press } from "./support/page.mjs";
import { inspector } from "./support/sight.mjs";
import { drawHistory } from "./support/typing.mjs";

async function visit(open, device) {
  const page = await open(device), click = (label) => page.run(press, label);
  const expectToSee = inspector(page, device, [checkLanes, checkLines, checkLooks]);

  await expectToSee(["asked event", "plain event"], "a question");
  await click("Concurrent");
  await expectToSee(["asked event", "plain event"], "an answered question");

  await click("Explore");
  await drawHistory(page, "A: 2, B: 2, A1 -> B1");
  await expectToSee(["message"], "the small history");
  for (const name of ["A2", "B2"]) await click(name);
  await expectToSee(["message", "asked event", "plain event"], "two picked events");

  // Nobody counts events on paper.
  if (device.medium !== "paper") {
    await click("Fill in clocks");
    const [asked] = await page.run(askedNames);
    await click(asked.startsWith("A") ? "B1" : "A1");
    await expectToSee(["asked event", "counted event", "plain event"], "a counted event");
  }

  await page.close();
}

await withSite(process.env.SITE, async (open) => {
  await visit(open, { medium: "high contrast", scheme: "light" });
  await visit(open, { medium: "high contrast", scheme: "dark" });
  await visit(open, { medium: "paper", scheme: "light" });
});
