#!/usr/bin/env node
// A high-contrast theme forces its own colors on a page. These tests go by the pixels on the screen.
import assert from "node:assert/strict";
import { test } from "node:test";
import { openTab } from "./lib/chromium.mjs";

// WCAG's least contrasts.
const forText = 4.5;
const forShapes = 3;

async function openInTheme(test, theme) {
  const tab = await openTab(test);
  await tab.tell("Emulation.setDeviceMetricsOverride", { width: 1280, height: 800, deviceScaleFactor: 2, mobile: false });
  await tab.tell("Emulation.setEmulatedMedia", {
    features: [
      { name: "forced-colors", value: "active" },
      { name: "prefers-color-scheme", value: theme },
      { name: "prefers-reduced-motion", value: "reduce" },
    ],
  });
  await tab.visit("/?turns=1&seed=0");
  return tab;
}

// The luminance of each pixel in each of these boxes, from 0 to 1.
async function photograph(tab, boxes) {
  await tab.settle();
  const { data } = await tab.tell("Page.captureScreenshot", { optimizeForSpeed: true });
  return tab.run(async (png, boxes) => {
    const picture = await createImageBitmap(new Blob([Uint8Array.from(atob(png), (it) => it.charCodeAt(0))]));
    const pen = new OffscreenCanvas(picture.width, picture.height).getContext("2d");
    pen.drawImage(picture, 0, 0);
    const linear = (byte) => (byte <= 10 ? byte / 255 / 12.92 : ((byte / 255 + 0.055) / 1.055) ** 2.4);
    return boxes.map(({ x, y, width, height }) => {
      const { data } = pen.getImageData(...[x, y, width, height].map((it) => Math.round(it * devicePixelRatio)));
      const at = (pixel, part) => linear(data[4 * pixel + part]);
      return Array.from({ length: data.length / 4 }, (_, it) => 0.2126 * at(it, 0) + 0.7152 * at(it, 1) + 0.0722 * at(it, 2));
    });
  }, data, boxes);
}

function contrast(one, other) {
  return (Math.max(one, other) + 0.05) / (Math.min(one, other) + 0.05);
}

// Each piece of text, icon and set of dots that's in a match, with its box.
function markingsIn(selector) {
  const found = [];
  for (const match of document.querySelectorAll(selector)) {
    const walker = document.createTreeWalker(match);
    for (let node = match; node; node = walker.nextNode()) {
      if (node instanceof Text && node.data.trim() && node.parentElement.checkVisibility()) {
        const range = new Range();
        range.selectNode(node);
        for (const { x, y, width, height } of range.getClientRects()) {
          // The top and bottom of a line's box may lie outside a small button or a number's disc.
          found.push({ name: node.data.trim(), isText: true, x, y: y + height / 4, width, height: height / 2 });
        }
      } else if (node instanceof Element && node.matches("svg, .turns [aria-label^=Move]")) {
        const { x, y, width, height } = node.getBoundingClientRect();
        const name = `the picture on ${node.closest("[aria-label]:is(button)")?.ariaLabel ?? node.parentElement.textContent}`;
        found.push({ name, x: x + width / 5, y: y + height / 5, width: width * 0.6, height: height * 0.6 });
      }
    }
  }

  return found.filter((it) => it.width >= 1 && it.height >= 1);
}

async function assertLegible(tab, selector) {
  await tab.settle();
  const markings = await tab.run(markingsIn, selector);
  const pictures = await photograph(tab, markings);
  const faint = markings.filter((marking, index) => {
    const shades = pictures[index].toSorted((one, other) => one - other);
    return contrast(shades[0], shades.at(-1)) < (marking.isText ? forText : forShapes);
  });
  assert.ok(markings.length > 0);
  assert.deepEqual(faint.map((it) => it.name), []);
}

// Takes pictures of one thing in several states. Any two must differ plainly, over at least as much
// of the screen as a small letter covers.
function assertAllDiffer(looks) {
  const states = Object.keys(looks);
  const alike = states.flatMap((one, index) => states.slice(index + 1).flatMap((other) => {
    const changed = looks[one].filter((shade, at) => contrast(shade, looks[other][at]) >= forShapes);
    return changed.length < 80 ? [`${one} looks like ${other}`] : [];
  }));
  assert.deepEqual(alike, []);
}

async function lookOf(tab, selector) {
  return (await photograph(tab, await tab.boxes(selector)))[0];
}

for (const theme of ["light", "dark"]) {
  test(`in the ${theme} theme, the chosen card can be read, and room I is seen to be solved`, async (t) => {
    const tab = await openInTheme(t, theme);
    await tab.visit("/?turns=2&seed=5");
    const unsolved = await lookOf(tab, ".rooms a:first-child");
    await tab.visit("/?turns=1&seed=0");
    await tab.cut("G3", 3, 180);
    await tab.visit("/?turns=2&seed=5");
    await tab.cut("F7", 3, 90);
    await tab.click("New circle");
    await tab.click("Show differences");
    assert.deepEqual(await tab.texts(".turn[aria-pressed=true]"), ["2 H6, radius 3 not turned"]);
    await assertLegible(tab, ".turns, .aids [aria-pressed=true]");
    assertAllDiffer({ unsolved, solved: await lookOf(tab, ".rooms a:first-child") });
  });
}
