#!/usr/bin/env node
// Which changes make a sound. These tests go by the pitches of the notes that the page starts.
import assert from "node:assert/strict";
import { test } from "node:test";
import { openTab } from "./lib/chromium.mjs";

const silence = [];
const click = [190];
const chime = [294, 349, 440, 587, 659];

async function openListening(test) {
  const tab = await openTab(test);
  await tab.visit("/?turns=1&seed=0");
  await tab.run(() => {
    window.notes = [];
    const { start } = OscillatorNode.prototype;
    OscillatorNode.prototype.start = function (...times) {
      notes.push(Math.round(this.frequency.value));
      start.apply(this, times);
    };
  });
  return tab;
}

async function assertSound(tab, button, sound) {
  await tab.click(button);
  assert.deepEqual([button, await tab.run(() => notes.splice(0))], [button, sound]);
}

test("each change clicks once, solving chimes, and Undo and Redo are silent", async (t) => {
  const tab = await openListening(t);
  const moves = ["Move right", "Move down", "Move left", "Move up"];
  const toG3 = ["Move left", "Move up", "Move up", "Move up"];
  for (const button of ["New circle", "Earlier", "Later", ...moves, "Start over", "New circle", ...toG3]) {
    await assertSound(tab, button, click);
  }

  for (const sound of [click, click, click, click, click, chime]) await assertSound(tab, "Turn clockwise", sound);
  for (const [button, isSolved] of [["Undo", false], ["Redo", true]]) {
    await assertSound(tab, button, silence);
    assert.equal((await tab.score()) === 100, isSolved);
  }
});

test("with the sound off, a new circle makes none", async (t) => {
  const tab = await openListening(t);
  await tab.click("Turn sound off");
  await assertSound(tab, "New circle", silence);
  assert.equal(await tab.lineup(), "H6 |");
});
