#!/usr/bin/env node
// Dragging cards on a phone. Unlike a small window with a touch screen, a phone makes room for
// whatever sticks out of the page's side, and that scrolls the page.
import assert from "node:assert/strict";
import { suite, test } from "node:test";
import { setTimeout as sleep } from "node:timers/promises";
import { library, openTab } from "./lib/chromium.mjs";

const phones = [[390, 844], [360, 740], [412, 915]];

async function openLibrary(test, width, height) {
  const tab = await openTab(test);
  await tab.tell("Emulation.setDeviceMetricsOverride", { width, height, deviceScaleFactor: 1, mobile: true });
  await tab.tell("Emulation.setTouchEmulationEnabled", { enabled: true });
  await tab.visit(library);
  return tab;
}

// Returns the middle of each row's dots.
async function scrollToFoot(tab) {
  await tab.run(() => scrollTo(0, document.documentElement.scrollHeight));
  await tab.settle();
  const dots = await tab.boxes(".turns [aria-label^=Move]");
  return dots.map((box) => ({ x: box.x + box.width / 2, y: box.y + box.height / 2 }));
}

// The points that a finger passes in half a second.
function line(from, to) {
  return Array.from({ length: 16 }, (_, step) => ({
    x: from.x + ((to.x - from.x) * step) / 15,
    y: from.y + ((to.y - from.y) * step) / 15,
  }));
}

async function dragWithPageStill(tab, [first, ...rest]) {
  const touch = (type, ...touchPoints) => tab.tell("Input.dispatchTouchEvent", { type, touchPoints });
  const pose = () => tab.run(() => [visualViewport.pageLeft, visualViewport.pageTop, document.body.offsetHeight]);
  const before = await pose();
  await touch("touchStart", first);
  for (const point of rest) {
    await Promise.all([touch("touchMove", point), sleep(33)]);
    assert.deepEqual(await pose(), before);
  }

  await touch("touchEnd");
  await tab.settle();
}

suite("straight drags", { concurrency: 3 }, () => {
  for (const [width, height] of phones) {
    test(`at ${width} by ${height}, a card that's dragged across the marker solves the room`, async (t) => {
      const tab = await openLibrary(t, width, height);
      await tab.cut("I3", 3, -60);
      await tab.press("b");
      await tab.cut("E3", 3, -120);
      assert.deepEqual([await tab.lineup(), await tab.score()], ["I3 | E3", 90]);
      const dots = await scrollToFoot(tab);
      await dragWithPageStill(tab, line(dots[0], dots[2]));
      assert.deepEqual([await tab.lineup(), await tab.score()], ["E3 I3 |", 100]);
    });

    test(`at ${width} by ${height}, a card that's dragged down doesn't go up`, async (t) => {
      const tab = await openLibrary(t, width, height);
      await tab.cut("F7", 3, 90);
      await tab.cut("J6", 4, -60);
      await tab.cut("E4", 2, 30);
      await tab.press("b");
      await tab.cut("L4", 2, -150);
      assert.equal(await tab.lineup(), "F7 J6 E4 | L4");
      const dots = await scrollToFoot(tab);
      await dragWithPageStill(tab, line(dots[2], dots[4]));
      assert.deepEqual([await tab.lineup(), await tab.score()], ["F7 J6 | L4 E4", 47]);
      assert.equal((await tab.texts(".turn small"))[3], "turned back 30° counterclockwise");
    });
  }
});

// The same numbers on every run. Each is from 0 up to, and not including, `limit`.
function dice(seed) {
  return (limit) => (seed = (seed * 48271) % 2147483647) % limit;
}

const windows = [
  [320, 568, 4], [360, 740, 7], [390, 844, 2], [412, 915, 8], [667, 375, 3], [740, 560, 6], [915, 412, 5],
];

suite("drags at random", { concurrency: 3 }, () => {
  for (const [width, height, cards] of windows) {
    test(`at ${width} by ${height}, however a finger wanders, its row lands where it's let go`, async (t) => {
      const below = dice(width);
      const tab = await openLibrary(t, width, height);
      for (const column of "BCDEFGHI".slice(0, cards)) await tab.cut(`${column}5`, 1, 30 * (below(11) - 5));
      for (let drags = 0; drags < 5; drags++) {
        await tab.press(". ".repeat(cards) + ", ".repeat(1 + below(cards - 1)).trim());
        const dots = await scrollToFoot(tab);
        const from = below(dots.length);
        const to = (from + 1 + below(cards)) % dots.length;
        const others = (await tab.lineup()).split(" ");
        const [held] = others.splice(from, 1);

        // It darts to and fro, so that the rows slide again before they've come to rest.
        const darts = Array.from({ length: 6 }, () => ({ x: below(width), y: dots[below(dots.length)].y }));
        await dragWithPageStill(tab, [dots[from], ...darts, dots[to]]);

        // In a wide window the marker is narrower than a card, so the next place may be the nearest.
        const places = width > 704 ? [to - 1, to, to + 1].filter((it) => it >= 0) : [to];
        const lineups = places.map((place) => others.toSpliced(place, 0, held).join(" "));
        const lineup = await tab.lineup();
        assert.ok(lineups.includes(lineup), `${lineup} should be ${lineups.join(" or ")}`);
      }
    });
  }
});
