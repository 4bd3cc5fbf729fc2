#!/usr/bin/env node
// What's really on the screen during a hunt is a blank, the day alone, a blank and the dusk alone.
import assert from "node:assert/strict";
import { withTab } from "./support/chromium.mjs";
import { begin, click, desktop, differences, look, lookAtOnly, startHunt, wait } from "./support/player.mjs";

const phone = { width: 360, height: 700, media: { "prefers-reduced-motion": "reduce" } };

// Someone who asks for less motion gets the gentle pace.
await withTab(async (tab) => {
  for (const [device, viewMs] of [[desktop, 650], [phone, 1500]]) {
    await begin(tab, 7, device);
    await startHunt(tab);
    const day = await lookAtOnly(tab, "day");
    const dusk = await lookAtOnly(tab, "dusk");
    assert(new Set(day.colors).size > 100 && new Set(dusk.colors).size > 100, "a map isn't drawn");

    async function showing() {
      const screen = await look(tab);
      if (screen.colors.every((color) => color === screen.colors[0])) return "blank";
      if (differences(screen, day).length === 0) return "day";
      return differences(screen, dusk).length === 0 ? "dusk" : "something else";
    }

    // Each is looked at in its first millisecond, and in its last.
    for (const [glimpse, ms] of [["blank", 250], ["day", viewMs], ["blank", 250], ["dusk", viewMs], ["blank", 250]]) {
      assert.equal(await showing(), glimpse, `as the ${glimpse} begins, ${device.width} pixels wide`);
      await wait(tab, ms - 1);
      assert.equal(await showing(), glimpse, `as the ${glimpse} ends, ${device.width} pixels wide`);
      await tab.pass(1);
    }

    // A pause leaves no map to study. Without its one word, it's a blank.
    assert.equal(await showing(), "day");
    await click(tab, "Pause");
    await tab.run(() => (document.querySelector(".blank").style.color = "transparent"));
    assert.equal(await showing(), "blank", "during a pause");
  }
});
