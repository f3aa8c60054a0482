#!/usr/bin/env node
// Plays in a browser that has no Web Audio, which a page test can't take away.
import assert from "node:assert/strict";
import { withPage } from "./support/chromium.mjs";
import { takeControl } from "./support/controls.mjs";

// This runs in the page.
function removeAudio() {
  delete window.AudioContext;
}

await withPage([takeControl, removeAudio], async run => {
  await run(`press("Listen to the tank")`);
  assert.ok((await run("document.body.innerText")).includes("This browser can't make sound."));
  assert.ok(await run(`findLabeled("button", "Listen to the tank").checkVisibility()`));
  assert.equal(await run(`findLabeled("button", "Sound").ariaPressed`), "false");

  await run(`press("Cleo", "Reed", "Serve dinner")`);
  for (let frame = 0; frame < 21 * 4; frame++) await run("runFrame(15)");
  assert.equal(await run(`document.querySelector(".news").textContent`), "Night 1: all 4 fish ate.");
});
