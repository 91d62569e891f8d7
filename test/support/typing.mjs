// Gives Explore a history, by way of Edit history.
import { press, typeInBox } from "./page.mjs";

// Stops short of Draw it, for a script that times or measures that press.
export async function typeHistory(page, text) {
  await page.run(press, "Edit history");
  await page.run(typeInBox, text);
}

export async function drawHistory(page, text) {
  await typeHistory(page, text);
  await page.run(press, "Draw it");
}
