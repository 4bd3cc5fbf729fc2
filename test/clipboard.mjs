#!/usr/bin/env node
// If the browser won't copy an evening's link, the page shows it. A page test can't refuse the clipboard.
import assert from "node:assert/strict";
import { withTab } from "./support/chromium.mjs";
import { begin, click, desktop, playRounds, sixMisses, words } from "./support/player.mjs";

await withTab(async (tab) => {
  await begin(tab, 7, desktop);
  await playRounds(tab, sixMisses);
  await tab.refuse("clipboard-write");
  await click(tab, "Copy a link to these towns");
  await tab.until(() => /Copied|wouldn't copy/.test(document.body.innerText));
  const notice = `This browser wouldn't copy it. The link is ${await tab.run(() => location.origin)}/?evening=7`;
  assert((await words(tab)).split("\n").includes(notice), await words(tab));
});
