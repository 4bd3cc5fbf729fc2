#!/usr/bin/env node
// However near a pair's changes are, their card shows both rings and all of their lanes, each in its own color.
import assert from "node:assert/strict";
import { withTab } from "./support/chromium.mjs";
import { areAlike, begin, depthIn, desktop, look, playRounds, readOutline, sideColors, sixMisses } from "./support/player.mjs";

const phone = { width: 390, height: 664 };

// How far inside a lane's outline its blurred edge may reach, in decimeters. That is under two pixels.
const edge = 9;
const ringWidth = 14;

// This runs in the page. It returns where a card means to draw one of its changes.
function readChange(card, side) {
  const all = (part) => [...document.querySelectorAll(".pair")[card].querySelectorAll(`.${side} ${part}`)];
  const [x, y, radius] = ["cx", "cy", "r"].map((name) => Number(all(".ring")[0].getAttribute(name)));
  return { x, y, radius, lanes: all(".patch").map((patch) => patch.getAttribute("points")) };
}

// How many of a ring's 24 arcs show its color. Its line is only two pixels wide, so the color is blurred.
function arcsShown(pixels, ring, color) {
  const onLine = pixels.filter(({ x, y }) => Math.abs(Math.hypot(x - ring.x, y - ring.y) - ring.radius) < ringWidth / 2);
  const arcOf = ({ x, y }) => Math.floor((12 * Math.atan2(y - ring.y, x - ring.x)) / Math.PI);
  return new Set(onLine.filter((pixel) => areAlike(pixel.color, color, 30)).map(arcOf)).size;
}

async function checkCard(tab, card, where) {
  const { colors, placeOf } = await look(tab, ".pair .map", card);
  const pixels = [...colors].map((color, pixel) => ({ color, ...placeOf(pixel) }));
  const changes = { featured: await tab.run(readChange, card, "featured"), foil: await tab.run(readChange, card, "foil") };
  const { featured, foil } = changes;
  const usualRadius = featured.lanes.length === 2 ? 160 : 120;
  if (Math.hypot(featured.x - foil.x, featured.y - foil.y) > 2 * usualRadius + ringWidth) {
    assert.deepEqual([featured.radius, foil.radius], [usualRadius, usualRadius], `${where}: rings that don't meet differ`);
  }

  for (const [side, other] of [["featured", "foil"], ["foil", "featured"]]) {
    // The other change may cross a ring, but no more.
    const arcs = arcsShown(pixels, changes[side], sideColors[side]);
    assert(arcs >= 22, `${where}: only ${arcs} of 24 arcs of the ${side} ring show`);

    for (const lane of changes[side].lanes) {
      const outline = readOutline(lane);
      const inside = pixels.filter((pixel) => depthIn(outline, pixel) > edge);
      const part = inside.filter((pixel) => areAlike(pixel.color, sideColors[side])).length / inside.length;
      const least = changes[other].lanes.includes(lane) ? 0.3 : 1;
      assert(part >= least, `${where}: only ${Math.round(100 * part)}% of a ${side} lane has its color`);
    }
  }
}

// Between them, these have each way in which rings meet in the first thousand links of any question.
const evenings = [
  [7, "size"], // Its shifts are round one block, and its openings' rings cross.
  [14, "way_home"], // Its shifts share a lane.
  [738, "way_home"], // So do these, as far apart as any that do.
  [133, "size"], // Its openings are the nearest, at 9 m.
  [855, "size"], // Its closings are the nearest.
  [809, "size"], // Its shifts are round one block, by the edge of the map.
  [200, "size"], // Its shifts' rings cross with no lane shared, and its openings' just miss.
  [948, "meaning"], // Its openings' rings cross, or all but touch.
];

await withTab(async (tab) => {
  for (const [evening, question] of evenings) {
    await begin(tab, evening, desktop, question);
    await playRounds(tab, sixMisses);
    for (const device of [desktop, phone]) {
      await tab.resize(device);
      await tab.pass(0);
      for (let card = 0; card < 3; card++) {
        await checkCard(tab, card, `${question} ${evening}, card ${card + 1}, ${device.width} pixels wide`);
      }
    }
  }
});
