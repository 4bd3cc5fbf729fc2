#!/usr/bin/env node
// Only a mouse's main button guesses, and a pen does as it's pressed. A page test has no pen or middle button.
import assert from "node:assert/strict";
import { withTab } from "./support/chromium.mjs";
import { begin, desktop, placeOfChange, startHunt, wait, words } from "./support/player.mjs";

await withTab(async (tab) => {
  await begin(tab, 7, desktop);
  await startHunt(tab);
  await wait(tab, 1200);
  const change = await tab.run(placeOfChange);
  for (const button of ["right", "middle"]) {
    await tab.clickAt(change, { button });
    await tab.pass(0);
    assert.match(await words(tab), /Which alley changes\?.*You have 3 guesses\./s, `the ${button} button guessed`);
  }

  const lift = await tab.pressAt(change, { pointerType: "pen" });
  await tab.pass(0);
  assert.match(await words(tab), /Spotted in 1\.2 s/);
  await lift();
});
