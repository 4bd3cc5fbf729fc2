#!/usr/bin/env node
// The day's drawing and the dusk's differ in their light and in one passage, and in nothing else.
import assert from "node:assert/strict";
import { withTab } from "./support/chromium.mjs";
import { begin, click, depthIn, desktop, differences, lookAtOnly, readOutline, startHunt, wait } from "./support/player.mjs";

// How far past a lane its outline and its blurred edge may reach, in decimeters.
const edge = 5;

// This runs in the page. It returns the outlines of a map's houses on lanes, and all of its other markup.
function readMap(light) {
  const sheet = document.querySelector(`.board .by-${light}`).closest("svg").cloneNode(true);
  const houses = [...sheet.querySelectorAll(".infill")].map((house) => house.getAttribute("points"));
  for (const part of sheet.querySelectorAll(".infill, .infill-roofs")) part.remove();
  sheet.removeAttribute("data-showing");
  return { houses, rest: sheet.outerHTML.replace(`by-${light}`, "").replaceAll(/<!--.*?-->/g, "") };
}

const brightness = (color) => 0.3 * (color >> 16) + 0.59 * ((color >> 8) & 255) + 0.11 * (color & 255);

// With both maps in one light, nothing differs outside the changed lanes, and all of them plainly does.
async function comparePixels(tab, lanes, light, where) {
  const day = await lookAtOnly(tab, "day", light);
  const dusk = await lookAtOnly(tab, "dusk", light);
  const depthOf = (pixel) => Math.max(...lanes.map((lane) => depthIn(lane, day.placeOf(pixel))));
  const strays = differences(day, dusk).filter((pixel) => depthOf(pixel) < -edge);
  assert.deepEqual(strays.slice(0, 5).map(day.placeOf), [], `${where}: the ${light} differs elsewhere`);

  const inside = [...day.colors.keys()].filter((pixel) => depthOf(pixel) > edge);
  const plain = inside.filter((pixel) => Math.abs(brightness(day.colors[pixel]) - brightness(dusk.colors[pixel])) > 25);
  assert(inside.length > 100 && plain.length > 0.95 * inside.length, `${where}: the change is faint in the ${light}`);
}

await withTab(async (tab) => {
  for (const evening of [7, 0, 1, 2, 3, 999999999]) {
    await begin(tab, evening, desktop);
    for (let round = 1; round <= 6; round++) {
      const where = `evening ${evening}, round ${round}`;
      await startHunt(tab);
      const [day, dusk] = [await tab.run(readMap, "day"), await tab.run(readMap, "dusk")];
      assert(day.rest.length > 10_000 && day.rest === dusk.rest, `${where}: the scenery differs`);

      const opened = day.houses.filter((house) => !dusk.houses.includes(house));
      const closed = dusk.houses.filter((house) => !day.houses.includes(house));
      assert.equal(Math.max(opened.length, closed.length), 1, `${where}: it isn't one passage`);

      // Pictures are slow, so only two evenings have theirs taken, each in one light.
      const light = { 7: "day", 0: "dusk" }[evening];
      const lanes = [...opened, ...closed].map(readOutline);
      if (light) await comparePixels(tab, lanes, light, where);

      await wait(tab, 1200);
      await click(tab, "Give up");
      await click(tab, round < 6 ? "Next town" : "See what caught your eye");
    }
  }
});
