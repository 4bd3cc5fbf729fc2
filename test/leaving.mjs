#!/usr/bin/env node
// Chromium keeps a page that's left, and wakes it for Back or Forward. A page test always loads it afresh.
import assert from "node:assert/strict";
import { withTab } from "./support/chromium.mjs";
import { choose, click, desktop, playRound, playRounds, pressBegin, sixMisses, startHunt, words } from "./support/player.mjs";

const otherPage = "/icon.svg";
const replayNotice = "this try isn't added";

const savedNumbers = (tab) => tab.run(() => JSON.parse(localStorage.notebook ?? "{}").entries?.map((it) => it.number) ?? []);

async function visitOtherPage(tab) {
  await tab.visit(otherPage, desktop);
  await tab.until((path) => location.pathname === path && document.readyState === "complete", otherPage);
}

// Begins the evening. Returns what the first screen said, and the round that came of it.
async function lookAndBegin(tab) {
  const firstScreen = await words(tab);
  await pressBegin(tab);
  await tab.pass(0);
  const town = await tab.run(() => document.querySelector(".board").outerHTML);
  return { firstScreen, address: await tab.run(() => location.href), round: await words(tab), town };
}

// With nothing saved, comes to an evening from another page.
async function arrive(tab, evening) {
  await visitOtherPage(tab);
  await tab.run(() => localStorage.clear());
  await tab.visit(`/?evening=${evening}`, desktop);
  await tab.until((search) => location.search === search && document.readyState === "complete", `?evening=${evening}`);
}

const trips = {
  async "Back and Forward"(tab) {
    await tab.go(-1);
    await tab.go(1);
  },
  async "another page and Back"(tab) {
    await visitOtherPage(tab);
    await tab.go(-1);
  },
};

// Returns whether the page had a map to play on as it woke, before it could draw a frame.
async function leaveAndReturn(tab, trip = "Back and Forward") {
  await tab.run(() => {
    delete window.wokeToAMap;
    addEventListener("pageshow", () => (window.wokeToAMap = document.querySelector(".board") !== null));
  });
  await trips[trip](tab);
  await tab.pass(0);
  const wokeToAMap = await tab.run(() => window.wokeToAMap);
  assert.notEqual(wokeToAMap, undefined, "Chromium loaded the page afresh, which shows nothing");
  return wokeToAMap;
}

// Each of these plays an evening that has just begun as far as one of its screens.
const stages = {
  tracing: async () => {},
  hunting: startHunt,
  async paused(tab) {
    await startHunt(tab);
    await click(tab, "Pause");
  },
  async "asked whether to leave"(tab) {
    await startHunt(tab);
    await click(tab, "Leave");
  },
  "at a reveal": playRound,
  "tracing round 2": (tab) => playRounds(tab, [null]),
  async "at the last reveal"(tab) {
    await playRounds(tab, sixMisses.slice(1));
    await playRound(tab);
  },
};

await withTab(async (tab) => {
  // The next try counts only if the first hunt hadn't begun.
  for (const hasHunted of [true, false]) {
    await arrive(tab, 8);
    await pressBegin(tab);
    await tab.pass(0);
    if (hasHunted) await startHunt(tab);
    assert(!(await leaveAndReturn(tab)), "the evening resumed");
    assert.match(await words(tab), /Begin the evening/);
    assert.deepEqual(await savedNumbers(tab), []);

    await click(tab, "Begin the evening");
    await playRounds(tab, sixMisses);
    assert.equal((await words(tab)).includes(replayNotice), hasHunted);
    assert.deepEqual(await savedNumbers(tab), hasHunted ? [] : [8]);
  }

  // An evening that's finished has been saved, and keeps its last screen.
  const lastScreen = await words(tab);
  await leaveAndReturn(tab);
  assert.equal(await words(tab), lastScreen);
  assert.deepEqual(await savedNumbers(tab), [8]);

  // Wherever an unfinished evening is left, and however, coming back is like loading the page again.
  await arrive(tab, 8);
  const afresh = await lookAndBegin(tab);
  for (const stage in stages) {
    for (const trip in trips) {
      await stages[stage](tab);
      const stored = await tab.run(() => ({ ...localStorage }));
      assert(!(await leaveAndReturn(tab, trip)), `${stage}, ${trip}: the evening resumed`);
      assert.deepEqual(await tab.run(() => ({ ...localStorage })), stored, `${stage}, ${trip}: something was saved`);
      assert.deepEqual(await lookAndBegin(tab), afresh, `${stage}, ${trip}: it isn't as after a reload`);
    }
  }

  // A question that was chosen gives way to the address's, and only the chosen one has been seen.
  await arrive(tab, 7);
  await choose(tab, "Size");
  await choose(tab, "Gentle");
  await pressBegin(tab);
  await startHunt(tab);
  assert(!(await leaveAndReturn(tab)), "the Size evening resumed");
  assert.equal(await tab.run(() => document.querySelector(".questions [aria-pressed=true]").textContent.trim()), "Way home");
  await pressBegin(tab);

  // The pace may still be gentle, and then dusk takes two seconds to come.
  await playRounds(tab, Array(6).fill(2100));
  assert.match(await words(tab), /Added 11 m to your way/);
  assert(!(await words(tab)).includes(replayNotice));
  const [notebook, seen] = await tab.run(() => [localStorage.notebook, localStorage.seen].map((it) => JSON.parse(it)));
  assert.deepEqual([await savedNumbers(tab), notebook.size], [[7], []]);
  assert.deepEqual(seen, { numbers: [7], meaning: [], nearness: [], size: [7] });
});
