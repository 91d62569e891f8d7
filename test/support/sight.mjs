// Photographs the diagrams on a screen, and puts them through a script's checks.
import assert from "node:assert/strict";
import { count, describeDiagram } from "./page.mjs";

// Returns a function that checks each diagram on the screen. A check may return the kinds of thing
// that it saw, and all of `kinds` have to have been in plain view.
export function inspector(page, device, checks) {
  return async function expectToSee(kinds, screen, selector = "main .diagram") {
    const where = `${JSON.stringify(device)}, ${screen}`, seen = [];
    await page.run(() => document.activeElement.blur());
    const diagramCount = await page.run(count, selector);
    for (let index = 0; index < diagramCount; index++) {
      const diagram = await page.run(describeDiagram, selector, index);
      const picture = { ...diagram, ...device, colorAt: await page.photograph(diagram.box) };
      if (device.medium === "paper") picture.paper = [255, 255, 255];
      seen.push(...checks.flatMap((check) => check(picture, where) ?? []));
    }

    for (const kind of kinds) assert.ok(seen.includes(kind), `${where}: no ${kind} was seen`);
    return seen;
  };
}
