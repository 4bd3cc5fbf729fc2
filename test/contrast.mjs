#!/usr/bin/env node
// A high-contrast theme leaves the maps as they are, and hides nothing that's told by a color.
import assert from "node:assert/strict";
import { withTab } from "./support/chromium.mjs";
import { areAlike, begin, boxOf, click, desktop, differences, look, playRounds, sideColors, startHunt } from "./support/player.mjs";

const papers = { light: 0xffffff, dark: 0x000000 };

async function inEachTheme(tab, check) {
  for (const theme in papers) {
    await tab.setMedia({ "forced-colors": "active", "prefers-color-scheme": theme });
    await tab.pass(0);
    await check(theme);
  }
  await tab.setMedia({});
  await tab.pass(0);
}

// The colors of an element, and of a pixel or two all round it.
async function colorsOf(tab, selector, index) {
  const { x, y, width, height } = await boxOf(tab, selector, index);
  const clip = { x: Math.floor(x) - 1, y: Math.floor(y) - 1, width: Math.ceil(width) + 3, height: Math.ceil(height) + 3 };
  return [...(await tab.screenshot(clip)).colors];
}

const count = (tab, selector) => tab.run((selector) => document.querySelectorAll(selector).length, selector);

async function expectSameMaps(tab, screen) {
  const plain = await look(tab);
  await inEachTheme(tab, async (theme) => {
    assert.equal(differences(await look(tab), plain).length, 0, `a ${theme} theme alters ${screen}`);
  });
}

await withTab(async (tab) => {
  await begin(tab, 9, desktop, "nearness");
  await startHunt(tab);
  for (const [glimpse, frames] of [["the blank", 3], ["the day", 9], ["the dusk", 0]]) {
    await expectSameMaps(tab, glimpse);
    for (let frame = 0; frame < frames; frame++) await tab.pass(100);
  }
  await click(tab, "Give up");
  await click(tab, "Next town");

  // These give a bead to each side and one to a tie, and bars that are long, short and striped.
  await playRounds(tab, [1200, 2500, 1300, 2500, null]);
  await inEachTheme(tab, async (theme) => {
    for (const [marks, expected] of [[".bar", 6], [".beads i", 3]]) {
      assert.equal(await count(tab, marks), expected);
      for (let i = 0; i < expected; i++) {
        assert((await colorsOf(tab, marks, i)).some((color) => color !== papers[theme]), `a ${theme} theme hides ${marks}`);
      }
    }

    // Beside each change's name is the color of its ring, and not that of the other.
    for (let card = 0; card < 3; card++) {
      for (const side in sideColors) {
        const colors = await colorsOf(tab, `.pair .${side} .result`, card);
        const shown = Object.keys(sideColors).filter((it) => colors.filter((color) => areAlike(color, sideColors[it])).length > 20);
        assert.deepEqual(shown, [side], `in a ${theme} theme, card ${card + 1} doesn't say which ring is which`);
      }
    }
  });
});
