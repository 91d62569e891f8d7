#!/usr/bin/env node
// Serves the same built files from different folders. The page has to start there, share links that
// lead back there, and take nothing out of its address but a link.
import assert from "node:assert/strict";
import { withSite } from "./support/chromium.mjs";
import { address, count, follow, heading, press, texts } from "./support/page.mjs";
import { dice, ladder } from "./support/samples.mjs";
import { drawHistory } from "./support/typing.mjs";

async function expectDrill(page, where) {
  const found = await page.run(heading).catch((error) => assert.fail(`the page didn't start at ${where}: ${error}`));
  assert.match(found, /before, after or concurrent/);
  assert.deepEqual(await page.run(texts, ".prompt p, .alert"), ["Question 1 of 10"]);
}

// `rest` is what follows the folder in the page's address.
async function checkAt(open, folder, rest) {
  const page = await open({ folder, rest });
  await expectDrill(page, folder + rest);
  const home = await page.run(address);
  assert.equal(home.replace(/^http:..[^/]+/, ""), folder + rest);

  const icon = await page.run(() => document.querySelector("link[rel=icon]").href);
  assert.equal(icon, `${new URL(home).origin}${folder}favicon.svg`);
  assert.ok((await fetch(icon)).ok);

  await page.visit(home + ladder);
  await page.run(press, "Share");
  const links = await page.run(texts, "dialog code");
  assert.deepEqual(links.map((link) => link.split("#")[0]), [home, home]);

  // Each of these opens a link, sees what it should, and then has the page take the link away.
  const [picture, quiz] = links;
  const click = (label) => page.run(press, label);
  const hasLadder = async () => await page.run(count, "main .stamp") === 16;
  const ways = [
    [picture, hasLadder, () => click("New history")],
    [picture, hasLadder, () => drawHistory(page, "A: 2, B: 2, A1 -> B1")],
    [quiz, async () => (await page.run(texts, ".prompt p"))[0] === "Question 1 of 8", () => click("Leave quiz")],
    [`${home}#nonsense`, async () => await page.run(count, ".alert") === 1, () => click("Dismiss")],
  ];

  for (const [link, hasOpened, leave] of ways) {
    // The second time, the same link is pasted into the page that has just dropped it.
    for (const arrive of [() => page.visit(link), () => page.run(follow, link)]) {
      await arrive();
      await page.run(heading);
      assert.ok(await hasOpened(), `${link} didn't open`);
      assert.equal(await page.run(address), link);
      await leave();
      assert.equal(await page.run(address), home);
      assert.equal(await page.run(count, ".alert"), 0);
    }
  }

  await page.visit(await page.run(address));
  await expectDrill(page, folder + rest);

  await page.close();
}

// Addresses are drawn from parts that a page could get wrong by reading them and writing them again.
const names = ["course/", "~ann/", "week%203/", "caf%C3%A9/", "a%2Fb/", "10:30/", "v1.2/", "100%/", "/"];
const files = ["", "index.html"];
const queries = ["", "?", "?week=3", "?a=1&a=2&b", "?q=a+b%20c%23d", "?from=//x.test/?y", "?dir=a\\b", "?%"];

await withSite(process.env.SITE, async (open) => {
  const below = dice(1), drawn = (choices) => choices[below(choices.length)];
  const places = [["/", ""], ["/course/drill/", ""], ["/course/drill/", "index.html?week=3"]];
  for (const [at, name] of names.entries()) {
    const folder = `/${name}${Array.from({ length: below(3) }, () => drawn(names)).join("")}`;
    places.push([folder, drawn(files) + queries[at % queries.length]]);
  }

  await Promise.all(places.map(([folder, rest]) => checkAt(open, folder, rest)));
});
