#!/usr/bin/env node
// When a browser resets its graphics, it wipes every canvas, whether or not that's on the page.
import assert from "node:assert/strict";
import { test } from "node:test";
import { setTimeout as sleep } from "node:timers/promises";
import { openTab } from "./lib/chromium.mjs";

const canvasesOnGpu = [
  "--enable-gpu",
  "--use-angle=swiftshader",
  "--enable-unsafe-swiftshader",
  "--enable-gpu-rasterization",
  "--ignore-gpu-blocklist",
];

// The machines stand still for those who ask for less motion, so the pictures can be compared.
async function openLibrary(tab) {
  await tab.tell("Emulation.setEmulatedMedia", { features: [{ name: "prefers-reduced-motion", value: "reduce" }] });
  await tab.visit("/?turns=2&seed=5");
}

// Both plans' pixels. They're read from a copy, since reading a canvas can take it off the GPU.
function plans(tab) {
  return tab.run(() => [...document.querySelectorAll("canvas")].map((canvas) => {
    const pen = new OffscreenCanvas(canvas.width / 14, canvas.height / 14).getContext("2d");
    pen.drawImage(canvas, 0, 0, pen.canvas.width, pen.canvas.height);
    return [...pen.getImageData(0, 0, pen.canvas.width, pen.canvas.height).data];
  }));
}

// Waits for a floor that's swinging round to stop.
async function plansAtRest(tab) {
  for (let last, now = await plans(tab); ; last = now, now = await plans(tab)) {
    if (String(now) === String(last)) return now;
    await sleep(300);
    await tab.settle();
  }
}

function assertSame(shown, wanted) {
  const wrong = shown.map((plan, side) => plan.filter((value, at) => value !== wanted[side][at]).length);
  assert.deepEqual(wrong, [0, 0]);
}

async function restartGpu(tab) {
  await tab.run(() => {
    window.restored = 0;
    for (const canvas of document.querySelectorAll("canvas")) canvas.oncontextrestored = () => window.restored++;
  });
  await tab.tellBrowser("Browser.crashGpuProcess");
  await tab.waitFor(() => window.restored === 2);
  await sleep(1000);
}

test("each time the GPU process restarts, both plans come back, and the game goes on", async (t) => {
  const tab = await openTab(t, canvasesOnGpu);
  await openLibrary(tab);
  await tab.cut("E3", 3, 120);
  const turned = await plansAtRest(tab);
  await tab.cut("I3", 3, -60);
  const solved = await plansAtRest(tab);
  while ((await tab.lineup()) !== "E3 |") await tab.click("Undo");
  assertSame(await plansAtRest(tab), turned);

  await restartGpu(tab);
  assertSame(await plans(tab), turned);
  assert.deepEqual([await tab.lineup(), await tab.score()], ["E3 |", 84]);
  await tab.click("Undo");
  assert.deepEqual(await tab.texts(".turn small"), ["90° clockwise"]);
  await tab.click("Redo");
  await tab.cut("I3", 3, -60);
  assert.equal(await tab.score(), 100);
  assertSame(await plansAtRest(tab), solved);

  await restartGpu(tab);
  assertSame(await plans(tab), solved);
});
