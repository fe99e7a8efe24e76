#!/usr/bin/env node
// The mouse's other buttons, and the shape of its cursor.
import assert from "node:assert/strict";
import { test } from "node:test";
import { library, openTab } from "./lib/chromium.mjs";

async function openAtDesk(test, address) {
  const tab = await openTab(test);
  await tab.tell("Emulation.setDeviceMetricsOverride", { width: 1280, height: 800, deviceScaleFactor: 1, mobile: false });
  await tab.visit(address);
  return tab;
}

// Sends an event at a place on the plan for visitors, in feet. That has a frame half a foot wide.
async function mouse(tab, type, [x, y], details) {
  const [plan] = await tab.boxes("canvas");
  const scale = plan.width / 17;
  await tab.tell("Input.dispatchMouseEvent", { type, x: plan.x + (x + 0.5) * scale, y: plan.y + (y + 0.5) * scale, ...details });
  await tab.settle();
}

test("only the left button cuts", async (t) => {
  const tab = await openAtDesk(t, "/?turns=1&seed=0");
  for (const [button, lineup] of [["right", ""], ["middle", ""], ["left", "L8 |"]]) {
    await mouse(tab, "mousePressed", [12, 8], { button, clickCount: 1 });
    await mouse(tab, "mouseMoved", [14, 8], { button });
    assert.equal(await tab.lineup(), lineup);
    await mouse(tab, "mouseReleased", [14, 8], { button, clickCount: 1 });
    assert.equal(await tab.lineup(), lineup);
  }
});

test("the cursor tells the chosen turntable's number, handle and rim apart", async (t) => {
  const tab = await openAtDesk(t, library);
  await tab.cut("E3", 3, 120);
  for (const [spot, cursor] of [[[5, 3], "move"], [[7.6, 4.5], "grab"], [[2, 3], "crosshair"]]) {
    await mouse(tab, "mouseMoved", spot);
    assert.equal(await tab.run(() => getComputedStyle(document.querySelector("canvas")).cursor), cursor);
  }
});
