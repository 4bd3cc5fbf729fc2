#!/usr/bin/env node
// A high-contrast theme leaves the maps as they are, and hides nothing that's told by a color.
import assert from "node:assert/strict";
import { withTab } from "./support/chromium.mjs";
import { areAlike, begin, boxOf, click, desktop, differences, look, playRounds, sideColors, startHunt, wait } from "./support/player.mjs";

const papers = { light: 0xffffff, dark: 0x000000 };

async function setMedia(tab, media) {
  await tab.setMedia(media);
  await tab.pass(0);

  // A button fades to its new colors, and a script's fades stand still.
  await tab.run(() => document.getAnimations().forEach((it) => it instanceof CSSTransition && it.finish()));
}

async function inEachTheme(tab, check) {
  for (const theme in papers) {
    await setMedia(tab, { "forced-colors": "active", "prefers-color-scheme": theme });
    await check(theme);
  }
  await setMedia(tab, {});
}

// The colors of an element, with so many pixels more or less all round it.
async function colorsOf(tab, selector, index, margin = 0) {
  const box = await boxOf(tab, selector, index);
  const [x, y] = [box.x, box.y].map((start) => Math.round(start) - margin);
  const [width, height] = [box.width, box.height].map((length) => Math.max(Math.round(length) + 2 * margin, 1));
  return [...(await tab.screenshot({ x, y, width, height })).colors];
}

const count = (tab, selector) => tab.run((selector) => document.querySelectorAll(selector).length, selector);

// This runs in the page. It marks whatever is told by a fill alone: the shapes that have no words, and
// the buttons that are shown as chosen.
function markFills() {
  for (const element of document.querySelectorAll(".page :not(.map *, svg *)")) {
    const { backgroundColor, backgroundImage } = getComputedStyle(element);
    const isFilled = backgroundColor !== "rgba(0, 0, 0, 0)" || backgroundImage !== "none";
    const isTold = element.textContent === "" || element.getAttribute("aria-pressed") === "true";
    element.toggleAttribute("data-fill", isFilled && isTold && element.checkVisibility());
  }
}

// The contrast ratio of the accessibility guidelines, which ask 3 for a shape.
function contrast(a, b) {
  const linear = (level) => (level <= 0.04045 ? level / 12.92 : ((level + 0.055) / 1.055) ** 2.4);
  const [first, second] = [a, b].map((color) =>
    [0.0722, 0.7152, 0.2126].reduce((sum, weight, i) => sum + weight * linear(((color >> (8 * i)) & 255) / 255), 0.05));
  return Math.max(first / second, second / first);
}

// Each of the screen's maps has the pixels that it has with no theme. Each of its fills still covers much
// of its shape, and something of that shape stands out from the page.
async function checkScreen(tab, screen) {
  const maps = [];
  for (let i = 0; i < (await count(tab, ".map")); i++) maps.push(await look(tab, ".map", i));
  await tab.run(markFills);
  await inEachTheme(tab, async (theme) => {
    for (const [i, plain] of maps.entries()) {
      assert.equal(differences(await look(tab, ".map", i), plain).length, 0, `a ${theme} theme alters a map of ${screen}`);
    }
    for (let i = 0; i < (await count(tab, "[data-fill]")); i++) {
      const markup = await tab.run((i) => document.querySelectorAll("[data-fill]")[i].outerHTML, i);
      const [inside, all] = [await colorsOf(tab, "[data-fill]", i, -2), await colorsOf(tab, "[data-fill]", i, 2)];
      const isFilled = inside.filter((color) => contrast(color, papers[theme]) > 1.3).length > 0.3 * inside.length;
      const standsOut = all.some((color) => contrast(color, papers[theme]) >= 3);
      assert(isFilled && standsOut, `in ${screen}, a ${theme} theme hides ${markup}`);
    }
  });
}

await withTab(async (tab) => {
  await begin(tab, 9, desktop, "nearness");
  await checkScreen(tab, "the tracing");
  await startHunt(tab);
  for (const [glimpse, ms] of [["the blank", 300], ["the day", 900], ["the dusk", 0]]) {
    await checkScreen(tab, glimpse);
    await wait(tab, ms);
  }
  await click(tab, "Give up");
  await checkScreen(tab, "the reveal");
  await click(tab, "Next town");

  // These give a bead to each side and one to a tie, and bars that are long, short and striped.
  await playRounds(tab, [1200, 2500, 1300, 2500, null]);
  await checkScreen(tab, "the last screen");
  assert.deepEqual([await count(tab, ".bar[data-fill]"), await count(tab, ".beads [data-fill]")], [6, 3]);
  await inEachTheme(tab, async (theme) => {
    // Beside each change's name is the color of its ring, and not that of the other.
    for (let card = 0; card < 3; card++) {
      for (const side in sideColors) {
        const colors = await colorsOf(tab, `.pair .${side} .result`, card);
        const shown = Object.keys(sideColors).filter((it) => colors.filter((color) => areAlike(color, sideColors[it])).length > 20);
        assert.deepEqual(shown, [side], `in a ${theme} theme, card ${card + 1} doesn't say which ring is which`);
      }
    }
  });

  await click(tab, "Back to the start");
  await checkScreen(tab, "the first screen");
});
