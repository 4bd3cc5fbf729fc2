#!/usr/bin/env node
// In the built site, an evening of any question is ready within a second.
import assert from "node:assert/strict";
import { withTab } from "./support/chromium.mjs";
import { desktop } from "./support/player.mjs";

// This runs in the page. It returns how many milliseconds pass before the question shows as chosen.
async function timeChoosing(label) {
  const button = [...document.querySelectorAll(".questions button")].find((it) => it.textContent.trim() === label);
  const start = performance.now();
  button.click();
  while (button.getAttribute("aria-pressed") !== "true") await new Promise((resolve) => setTimeout(resolve));
  return performance.now() - start;
}

// This runs in the page. The first screen comes as HTML, with Way home chosen until its script has started.
const isChosen = (label) => document.querySelector(".questions [aria-pressed=true]")?.textContent.trim() === label;

await withTab(async (tab) => {
  // Of Meaning's first thousand evenings, 569 takes the longest search.
  for (const evening of [7, 569, 999999999, 0, 1, 2, 3, 4]) {
    await tab.visit(`/?evening=${evening}&ask=size`, desktop);
    await tab.until(isChosen, "Size");

    // Other tests run beside this one, so each question gets the best of three tries.
    const times = { Meaning: [], Nearness: [], "Way home": [], Size: [] };
    for (let round = 0; round < 3; round++) {
      for (const label in times) times[label].push(await tab.run(timeChoosing, label));
    }
    for (const label in times) {
      assert(Math.min(...times[label]) < 1000, `${label} ${evening} took ${times[label].join(", ")} ms`);
    }
  }

  // A deal is random, and can't be tried again, so it's the middle one of five that's judged.
  for (const label of ["Meaning", "Size"]) {
    const times = [];
    for (let deal = 0; deal < 5; deal++) {
      await tab.visit("/?ask=nearness", desktop);
      await tab.until(isChosen, "Nearness");
      times.push(await tab.run(timeChoosing, label));
    }
    assert(times.sort((a, b) => a - b)[2] < 1000, `dealing ${label} took ${times.join(", ")} ms`);
  }
});
