#!/usr/bin/env node
// When a browser resets its graphics, it wipes every canvas, whether or not that's on the page.
import assert from "node:assert/strict";
import { test } from "node:test";
import { setTimeout as sleep } from "node:timers/promises";
import { library, openTab } from "./lib/chromium.mjs";

const canvasesOnGpu = [
  "--enable-gpu",
  "--use-angle=swiftshader",
  "--enable-unsafe-swiftshader",
  "--enable-gpu-rasterization",
  "--ignore-gpu-blocklist",
];

// The machines stand still for those who ask for less motion, so the pictures can be compared.
async function openLibrary(tab) {
  await tab.tell("Emulation.setEmulatedMedia", { features: [{ name: "prefers-reduced-motion", value: "reduce" }] });
  await tab.visit(library);
}

// Both plans' pixels. They're read from a copy, since reading a canvas can take it off the GPU.
function plans(tab) {
  return tab.run(() => [...document.querySelectorAll("canvas")].map((canvas) => {
    const pen = new OffscreenCanvas(canvas.width / 14, canvas.height / 14).getContext("2d");
    pen.drawImage(canvas, 0, 0, pen.canvas.width, pen.canvas.height);
    return [...pen.getImageData(0, 0, pen.canvas.width, pen.canvas.height).data];
  }));
}

// Waits for a floor that's swinging round to stop, which is when five frames pass with no drawing.
async function plansAtRest(tab) {
  await tab.run(async () => {
    const { drawImage } = CanvasRenderingContext2D.prototype;
    let quietFrames = 0;
    CanvasRenderingContext2D.prototype.drawImage = function (...values) {
      quietFrames = 0;
      drawImage.apply(this, values);
    };
    while (quietFrames++ < 5) await new Promise(requestAnimationFrame);
    CanvasRenderingContext2D.prototype.drawImage = drawImage;
  });
  return plans(tab);
}

function assertSame(shown, wanted) {
  const wrong = shown.map((plan, side) => plan.filter((value, at) => value !== wanted[side][at]).length);
  assert.deepEqual(wrong, [0, 0]);
}

async function restartGpu(tab) {
  await tab.run(() => {
    window.restored = 0;
    for (const canvas of document.querySelectorAll("canvas")) canvas.oncontextrestored = () => window.restored++;
  });
  await tab.tellBrowser("Browser.crashGpuProcess");
  await tab.waitFor(() => window.restored === 2);
  await sleep(1000);
}

test("each time the GPU process restarts, both plans come back, and the game goes on", async (t) => {
  const tab = await openTab(t, canvasesOnGpu);
  await openLibrary(tab);
  await tab.cut("E3", 3, 120);
  const turned = await plansAtRest(tab);

  await restartGpu(tab);
  assertSame(await plans(tab), turned);
  assert.deepEqual([await tab.lineup(), await tab.score()], ["E3 |", 84]);
  await tab.click("Undo");
  assert.deepEqual(await tab.texts(".turn small"), ["90° clockwise"]);
  await tab.click("Redo");
  await tab.cut("I3", 3, -60);
  assert.equal(await tab.score(), 100);
  const solved = await plansAtRest(tab);

  await restartGpu(tab);
  assertSame(await plans(tab), solved);

  // A page that's loaded afresh shows what the solved room should have looked like.
  await openLibrary(tab);
  assertSame(await plansAtRest(tab), solved);
});

// It doesn't name the canvases, so it also covers any that a later version keeps a picture on.
test("whichever canvases are wiped, in whatever order, the plans are as if none had been", async (t) => {
  const tab = await openTab(t);
  await tab.tell("Page.enable");
  await tab.tell("Page.addScriptToEvaluateOnNewDocument", { source: `(${collectPens})()` });
  await openLibrary(tab);
  await tab.cut("E3", 3, 90);
  await tab.press("b");
  await tab.cut("I3", 3, 30);
  await tab.press("h d e");
  const moved = await plansAtRest(tab);
  await tab.press("q");
  const unmoved = await plansAtRest(tab);

  const all = await tab.run(() => [...pens].map((_, index) => index));
  assert.ok(all.length >= 2);
  for (const wiped of [...all.map((index) => [index]), all, all.toReversed()]) {
    await tab.run(wipeAndRestore, wiped);
    await tab.settle();
    assertSame(await plans(tab), unmoved);
    await tab.press("e");
    assertSame(await plansAtRest(tab), moved);
    await tab.press("q");
    assertSame(await plansAtRest(tab), unmoved);
  }
});

function collectPens() {
  window.pens = new Set();
  const { getContext } = HTMLCanvasElement.prototype;
  HTMLCanvasElement.prototype.getContext = function (...options) {
    const pen = getContext.apply(this, options);
    pens.add(pen);
    return pen;
  };
}

// A canvas comes back blank, whatever was drawn on it while it was lost.
async function wipeAndRestore(indexes) {
  const lost = indexes.map((index) => [...pens][index]);
  for (const pen of lost) {
    pen.reset();
    pen.canvas.dispatchEvent(new Event("contextlost"));
  }

  for (const pen of lost) {
    await new Promise(requestAnimationFrame);
    pen.reset();
    pen.canvas.dispatchEvent(new Event("contextrestored"));
  }
}
