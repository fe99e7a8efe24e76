#!/usr/bin/env node
// Dragging cards on a phone. Unlike a small window with a touch screen, a phone makes room for
// whatever sticks out of the page's side, and that scrolls the page.
import assert from "node:assert/strict";
import { test } from "node:test";
import { setTimeout as sleep } from "node:timers/promises";
import { openTab } from "./lib/chromium.mjs";

const phones = [[390, 844], [360, 740], [412, 915]];

async function openLibrary(test, width, height) {
  const tab = await openTab(test);
  await tab.tell("Emulation.setDeviceMetricsOverride", { width, height, deviceScaleFactor: 1, mobile: true });
  await tab.tell("Emulation.setTouchEmulationEnabled", { enabled: true });
  await tab.visit("/?turns=2&seed=5");
  return tab;
}

// Returns the middle of each row's dots.
async function scrollToFoot(tab) {
  await tab.run(() => scrollTo(0, document.documentElement.scrollHeight));
  await tab.settle();
  const dots = await tab.boxes(".turns [aria-label^=Move]");
  return dots.map((box) => ({ x: box.x + box.width / 2, y: box.y + box.height / 2 }));
}

// The points that a finger passes in half a second.
function line(from, to) {
  return Array.from({ length: 16 }, (_, step) => ({
    x: from.x + ((to.x - from.x) * step) / 15,
    y: from.y + ((to.y - from.y) * step) / 15,
  }));
}

async function dragWithoutScrolling(tab, [first, ...rest]) {
  const touch = (type, ...touchPoints) => tab.tell("Input.dispatchTouchEvent", { type, touchPoints });
  const scrolled = () => tab.run(() => [visualViewport.pageLeft, visualViewport.pageTop]);
  const before = await scrolled();
  await touch("touchStart", first);
  for (const point of rest) {
    await Promise.all([touch("touchMove", point), sleep(33)]);
    assert.deepEqual(await scrolled(), before);
  }

  await touch("touchEnd");
  await tab.settle();
}

for (const [width, height] of phones) {
  test(`at ${width} by ${height}, a card that's dragged across the marker solves the room`, async (t) => {
    const tab = await openLibrary(t, width, height);
    await tab.cut("I3", 3, -60);
    await tab.press("b");
    await tab.cut("E3", 3, -120);
    assert.deepEqual([await tab.lineup(), await tab.score()], ["I3 | E3", 90]);
    const dots = await scrollToFoot(tab);
    await dragWithoutScrolling(tab, line(dots[0], dots[2]));
    assert.deepEqual([await tab.lineup(), await tab.score()], ["E3 I3 |", 100]);
  });

  test(`at ${width} by ${height}, a card that's dragged down doesn't go up`, async (t) => {
    const tab = await openLibrary(t, width, height);
    await tab.cut("F7", 3, 90);
    await tab.cut("J6", 4, -60);
    await tab.cut("E4", 2, 30);
    await tab.press("b");
    await tab.cut("L4", 2, -150);
    assert.equal(await tab.lineup(), "F7 J6 E4 | L4");
    const dots = await scrollToFoot(tab);
    await dragWithoutScrolling(tab, line(dots[2], dots[4]));
    assert.deepEqual([await tab.lineup(), await tab.score()], ["F7 J6 | L4 E4", 47]);
    assert.equal((await tab.texts(".turn small"))[3], "turned back 30° counterclockwise");
  });
}
