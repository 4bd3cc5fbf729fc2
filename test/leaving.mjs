#!/usr/bin/env node
// Chromium keeps a page that's left, and wakes it for Back or Forward. A page test always loads it afresh.
import assert from "node:assert/strict";
import { withTab } from "./support/chromium.mjs";
import { begin, click, desktop, playRounds, startHunt } from "./support/player.mjs";

const otherPage = "/icon.svg";
const sixMisses = Array(6).fill(null);
const replayNotice = "this try isn't added";

const words = (tab) => tab.run(() => document.body.innerText);
const savedNumbers = (tab) => tab.run(() => JSON.parse(localStorage.notebook ?? "{}").entries?.map((it) => it.number) ?? []);

async function visitOtherPage(tab) {
  await tab.visit(otherPage, desktop);
  await tab.until((path) => location.pathname === path && document.readyState === "complete", otherPage);
}

// With nothing saved, comes to evening 8 from another page, and begins it.
async function arrive(tab) {
  await visitOtherPage(tab);
  await tab.run(() => localStorage.clear());
  await begin(tab, 8, desktop);
}

// Returns whether the page had a map to play on as it woke, before it could draw a frame.
async function backAndForward(tab) {
  await tab.run(() => addEventListener("pageshow", () => (window.wokeToAMap = document.querySelector(".board") !== null)));
  await tab.go(-1);
  await tab.go(1);
  await tab.pass(0);
  const wokeToAMap = await tab.run(() => window.wokeToAMap);
  assert.notEqual(wokeToAMap, undefined, "Chromium loaded the page afresh, which shows nothing");
  return wokeToAMap;
}

await withTab(async (tab) => {
  // The next try counts only if the first hunt hadn't begun.
  for (const hasHunted of [true, false]) {
    await arrive(tab);
    if (hasHunted) await startHunt(tab);
    assert(!(await backAndForward(tab)), "the evening resumed");
    assert.match(await words(tab), /Begin the evening/);
    assert.deepEqual(await savedNumbers(tab), []);

    await click(tab, "Begin the evening");
    await playRounds(tab, sixMisses);
    assert.equal((await words(tab)).includes(replayNotice), hasHunted);
    assert.deepEqual(await savedNumbers(tab), hasHunted ? [] : [8]);
  }
});
