#!/usr/bin/env node
// A high-contrast theme forces its own colors on a page. These tests go by the pixels on the screen.
import assert from "node:assert/strict";
import { test } from "node:test";
import { library, openTab } from "./lib/chromium.mjs";

// WCAG's least contrasts.
const forText = 4.5;
const forShapes = 3;

async function openInTheme(test, theme) {
  const tab = await openTab(test);
  await tab.tell("Emulation.setDeviceMetricsOverride", { width: 1280, height: 900, deviceScaleFactor: 2, mobile: false });
  await tab.tell("Emulation.setEmulatedMedia", {
    features: [
      { name: "forced-colors", value: "active" },
      { name: "prefers-color-scheme", value: theme },
    ],
  });
  await tab.visit("/?turns=1&seed=0");
  return tab;
}

// The luminance of each pixel in each of these boxes, from 0 to 1.
async function photograph(tab, boxes) {
  await tab.settle();
  const { data } = await tab.tell("Page.captureScreenshot", { optimizeForSpeed: true });
  return tab.run(async (png, boxes) => {
    const picture = await createImageBitmap(new Blob([Uint8Array.from(atob(png), (it) => it.charCodeAt(0))]));
    const pen = new OffscreenCanvas(picture.width, picture.height).getContext("2d");
    pen.drawImage(picture, 0, 0);
    const linear = (byte) => (byte <= 10 ? byte / 255 / 12.92 : ((byte / 255 + 0.055) / 1.055) ** 2.4);
    return boxes.map(({ x, y, width, height }) => {
      const { data } = pen.getImageData(...[x, y, width, height].map((it) => Math.round(it * devicePixelRatio)));
      const at = (pixel, part) => linear(data[4 * pixel + part]);
      return Array.from({ length: data.length / 4 }, (_, it) => 0.2126 * at(it, 0) + 0.7152 * at(it, 1) + 0.0722 * at(it, 2));
    });
  }, data, boxes);
}

function contrast(one, other) {
  return (Math.max(one, other) + 0.05) / (Math.min(one, other) + 0.05);
}

// Each piece of text, icon and set of dots that's in a match, with its box.
function markingsIn(selector) {
  const found = [];
  for (const match of document.querySelectorAll(selector)) {
    const walker = document.createTreeWalker(match);
    for (let node = match; node; node = walker.nextNode()) {
      if (node instanceof Text && node.data.trim() && node.parentElement.checkVisibility()) {
        const range = new Range();
        range.selectNode(node);
        for (const { x, y, width, height } of range.getClientRects()) {
          // The top and bottom of a line's box may lie outside a small button or a number's disc.
          found.push({ name: node.data.trim(), isText: true, x, y: y + height * 0.25, width, height: height * 0.6 });
        }
      } else if (node instanceof Element && node.matches("svg, .turns [aria-label^=Move]")) {
        const { x, y, width, height } = node.getBoundingClientRect();
        const name = `the picture on ${node.closest("[aria-label]:is(button)")?.ariaLabel ?? node.parentElement.textContent}`;
        found.push({ name, x: x + width / 5, y: y + height / 5, width: width * 0.6, height: height * 0.6 });
      }
    }
  }

  return found.filter((it) => it.width >= 1 && it.height >= 1);
}

async function assertLegible(tab, selector) {
  await tab.settle();
  const markings = await tab.run(markingsIn, selector);
  const pictures = await photograph(tab, markings);
  const faint = markings.filter((marking, index) => {
    const shades = pictures[index].toSorted((one, other) => one - other);
    return contrast(shades[0], shades.at(-1)) < (marking.isText ? forText : forShapes);
  });
  assert.ok(markings.length > 0);
  assert.deepEqual(faint.map((it) => it.name), []);
}

// Takes pictures of one thing in several states. Any two must differ plainly, over at least as much
// of the screen as a small letter covers.
function assertAllDiffer(looks) {
  const states = Object.keys(looks);
  const alike = states.flatMap((one, index) => states.slice(index + 1).flatMap((other) => {
    const changed = looks[one].filter((shade, at) => contrast(shade, looks[other][at]) >= forShapes);
    return changed.length < 80 ? [`${one} looks like ${other}`] : [];
  }));
  assert.deepEqual(alike, []);
}

async function lookOf(tab, selector) {
  return (await photograph(tab, await tab.boxes(selector)))[0];
}

// Moves the mouse onto the first match, and perhaps clicks.
async function point(tab, selector, ...clicks) {
  const [box] = await tab.boxes(selector);
  const spot = { x: box.x + box.width / 2, y: box.y + box.height / 2 };
  await tab.tell("Input.dispatchMouseEvent", { type: "mouseMoved", ...spot });
  for (const type of clicks) await tab.tell("Input.dispatchMouseEvent", { type, ...spot, button: "left", clickCount: 1 });
}

const click = (tab, selector) => point(tab, selector, "mousePressed", "mouseReleased");

for (const theme of ["light", "dark"]) {
  test(`in the ${theme} theme, the chosen card can be read, and room I is seen to be solved`, async (t) => {
    const tab = await openInTheme(t, theme);
    await tab.visit(library);
    const unsolved = await lookOf(tab, ".rooms a:first-child");
    await tab.visit("/?turns=1&seed=0");
    await tab.cut("G3", 3, 180);
    await tab.visit(library);
    await tab.cut("F7", 3, 90);
    await tab.click("New circle");
    await tab.click("Show differences");
    assert.deepEqual(await tab.texts(".turn[aria-pressed=true]"), ["2 H6, radius 3 not turned"]);
    await assertLegible(tab, ".turns, .aids [aria-pressed=true]");
    assertAllDiffer({ unsolved, solved: await lookOf(tab, ".rooms a:first-child") });
  });

  test(`in the ${theme} theme, every word, icon and set of dots can be read, whatever the state`, async (t) => {
    const tab = await openInTheme(t, theme);
    const everything = ".masthead, main";
    await assertLegible(tab, everything);
    await click(tab, "[aria-label='New room']");
    await assertLegible(tab, "[role=menu]");
    await click(tab, "[role=menuitem]:last-child");
    await assertLegible(tab, ".toast");
    await tab.click("OK");
    await click(tab, "[aria-label='How to play']");
    await assertLegible(tab, "dialog");

    // The cards are chosen and not, on both sides of the marker.
    await tab.visit("/?turns=1&seed=0");
    await tab.press("n e n b n n q h d");
    await assertLegible(tab, everything);
    await tab.press("c c");
    for (const hovered of [".turn[aria-pressed=true]", ".turn.back", "[aria-label^='Move H6']", ".aids [aria-pressed]"]) {
      await point(tab, hovered);
      await assertLegible(tab, ".bench");
    }

    await click(tab, "[aria-label^='Move H6']");
    await assertLegible(tab, ".turns");

    await tab.visit("/?turns=1&seed=0");
    await tab.click("Start over");
    await tab.cut("G3", 3, 180);
    await assertLegible(tab, everything);
    await click(tab, ".rooms a:nth-child(3)");
    await tab.press("d d");
    await assertLegible(tab, everything);
  });

  test(`in the ${theme} theme, each state of a link, a card or a switch has its own look`, async (t) => {
    const tab = await openInTheme(t, theme);
    const link = () => lookOf(tab, ".rooms a:first-child");
    const links = { here: await link() };
    await tab.visit(library);
    links.elsewhere = await link();
    await tab.visit("/?turns=1&seed=0");
    await tab.cut("G3", 3, 180);
    links["solved here"] = await link();
    await tab.visit(library);
    links["solved elsewhere"] = await link();
    assertAllDiffer(links);

    for (const [selector, setUp, keys] of [
      [".turn", "n", "Escape"],
      [".turn.back", "n ,", "Escape"],
      [".aids [aria-pressed]", "n", "d"],
      [".marker-controls label", "n", "b"],
    ]) {
      await tab.press(setUp);
      const before = await lookOf(tab, selector);
      await tab.press(keys);
      assertAllDiffer({ [selector]: before, [`it does after ${keys}`]: await lookOf(tab, selector) });
      await tab.click("Start over");
    }
  });
}
