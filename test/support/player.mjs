// A player for scripts, who knows only what the page draws.

export const desktop = { width: 1280, height: 900 };

// The colors of a pair's two changes.
export const sideColors = { featured: 0x74b6ff, foil: 0xf8c174 };

export const sixMisses = Array(6).fill(null);

export const words = (tab) => tab.run(() => document.body.innerText);

export async function begin(tab, evening, device, question) {
  await tab.visit(`/?evening=${evening}${question ? `&ask=${question}` : ""}`, device);
  await pressBegin(tab);
}

// The first screen comes as HTML, and may not hear a click until its script has started.
export function pressBegin(tab) {
  return tab.until(() => {
    if (document.readyState !== "complete") return false;
    if (!document.querySelector(".board")) document.querySelector("button.primary")?.click();
    return document.querySelector(".board") !== null;
  });
}

// Chooses a question or a pace on the first screen, once that hears clicks.
export function choose(tab, label) {
  return tab.until((label) => {
    const button = [...document.querySelectorAll("[aria-pressed]")].find((it) => it.textContent.trim() === label);
    if (button.getAttribute("aria-pressed") === "true") return true;
    button.click();
  }, label);
}

export async function click(tab, label) {
  await tab.run((label) => {
    [...document.querySelectorAll("button")].find((button) => button.textContent.trim() === label).click();
  }, label);
  await tab.pass(0);
}

// Walks home and asks for dusk. The hunt's clock is then at 0.
export async function startHunt(tab) {
  for (const key of await tab.run(keysHome)) await tab.press(key);
  await tab.pass(0);
  await click(tab, "Wait for dusk");
  await tab.pass(0);
}

// Moves the clock on, at ten frames a second.
export async function wait(tab, ms) {
  for (let left = ms; left > 0; left -= 100) await tab.pass(Math.min(left, 100));
}

// Plays a round as far as its reveal. The change is clicked after so many milliseconds, or else given up on.
export async function playRound(tab, ms) {
  await startHunt(tab);
  await wait(tab, ms ?? 1200);
  if (!ms) return click(tab, "Give up");
  await tab.clickAt(await tab.run(placeOfChange));
  await tab.pass(0);
}

// Plays a round for each of these times, and goes on from each one's reveal.
export async function playRounds(tab, times) {
  for (const ms of times) {
    await playRound(tab, ms);
    await tab.run(() => document.querySelector("button.primary").click());
    await tab.pass(0);
  }
}

// This runs in the page. It returns where the window shows a house that only one of the maps has.
export function placeOfChange() {
  const houses = [...document.querySelectorAll(".board .infill")];
  const outlines = houses.map((house) => house.getAttribute("points"));
  const changed = houses.find((_, i) => outlines.indexOf(outlines[i]) === outlines.lastIndexOf(outlines[i]));
  const { x, y, width, height } = changed.getBoundingClientRect();
  return { x: x + width / 2, y: y + height / 2 };
}

// This runs in the page. There's a lamp at each junction, and a lane is open if it has no houses.
function keysHome() {
  const all = (selector) => [...document.querySelectorAll(`.board ${selector}`)];
  const lamps = all(".lamps circle").map((lamp) => ({ x: lamp.cx.baseVal.value, y: lamp.cy.baseVal.value }));
  const junctionOf = (marker) =>
    lamps.findIndex(({ x, y }) => all(marker)[0].getAttribute("transform") === `translate(${x} ${y})`);
  const houses = all(".infill");
  const keysTo = new Map([[junctionOf(".walker"), []]]);
  for (const [here, keys] of keysTo) {
    for (const next of [here - 10, here + 10, here % 10 > 0 ? here - 1 : -1, here % 10 < 9 ? here + 1 : -1]) {
      if (!lamps[next] || keysTo.has(next)) continue;
      const [x, y] = [lamps[next].x - lamps[here].x, lamps[next].y - lamps[here].y];
      const halfway = new DOMPoint(lamps[here].x + x / 2, lamps[here].y + y / 2);
      if (houses.some((house) => house.isPointInFill(halfway))) continue;
      const way = Math.abs(x) > Math.abs(y) ? (x > 0 ? "Right" : "Left") : y > 0 ? "Down" : "Up";
      keysTo.set(next, [...keys, `Arrow${way}`]);
    }
  }
  return keysTo.get(junctionOf(".home"));
}

// Where an element is on the page. It's scrolled into view, so that its picture can be taken.
export function boxOf(tab, selector, index = 0) {
  return tab.run((selector, index) => {
    const element = document.querySelectorAll(selector)[index];
    element.scrollIntoView({ block: "nearest", behavior: "instant" });
    const { x, y, width, height } = element.getBoundingClientRect();
    return { x: x + scrollX, y: y + scrollY, width, height };
  }, selector, index);
}

// A map's pixels, less a margin for its rounded corners. `placeOf` says where a pixel is in the town.
export async function look(tab, map = ".board", index = 0) {
  const box = await boxOf(tab, map, index);
  const [x, y, side] = [Math.round(box.x) + 8, Math.round(box.y) + 8, Math.round(box.width) - 16];
  const { width, colors } = await tab.screenshot({ x, y, width: side, height: side });
  const units = (pixels) => (pixels / box.width) * 2000 - 1000;
  const placeOf = (pixel) => ({
    x: units(x - box.x + (pixel % width) + 0.5),
    y: units(y - box.y + Math.floor(pixel / width) + 0.5),
  });
  return { colors, placeOf };
}

// One of the two maps by itself, whatever the style sheet does to show it or hide it. It's drawn in
// the colors of `light`.
export async function lookAtOnly(tab, map, light = map) {
  await tab.run((map, light) => {
    const quarter = document.querySelector(`.board .by-${map}`);
    const sheets = [...document.querySelector(".board").children];
    for (const sheet of sheets) {
      const style = sheet.contains(quarter) ? "display: block; visibility: visible; opacity: 1" : "display: none";
      sheet.style.cssText = `${style}; transition: none; animation: none`;
    }
    quarter.classList.replace(`by-${map}`, `by-${light}`);
    window.putBack = () => {
      quarter.classList.replace(`by-${light}`, `by-${map}`);
      for (const sheet of sheets) sheet.style.cssText = "transition: none";
      for (const sheet of sheets) getComputedStyle(sheet).opacity;
      for (const sheet of sheets) sheet.removeAttribute("style");
    };
  }, map, light);
  const picture = await look(tab);
  await tab.run(() => putBack());
  return picture;
}

export const readOutline = (points) => points.split(" ").map((corner) => corner.split(",").map(Number));

// How far a point is inside a clockwise outline. Outside it, that's negative.
export function depthIn(outline, { x, y }) {
  return Math.min(...outline.map(([ax, ay], i) => {
    const [bx, by] = outline[(i + 1) % outline.length];
    return ((bx - ax) * (y - ay) - (by - ay) * (x - ax)) / Math.hypot(bx - ax, by - ay);
  }));
}

// Whether two colors differ by no more than rounding could explain, or by so many levels.
export function areAlike(a, b, levels = 2) {
  return a === b || [0, 8, 16].every((bits) => Math.abs(((a >> bits) & 255) - ((b >> bits) & 255)) <= levels);
}

export function differences(first, second) {
  const pixels = [];
  first.colors.forEach((color, pixel) => {
    if (!areAlike(color, second.colors[pixel])) pixels.push(pixel);
  });
  return pixels;
}
