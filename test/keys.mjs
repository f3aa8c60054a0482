#!/usr/bin/env node
// Finds which keys a piece keeps from the browser, which a page test can't see.
import assert from "node:assert/strict";
import { withPage } from "./support/chromium.mjs";

// This runs in the page.
function prepare() {
  window.isTaken = async press => {
    while (!document.querySelector(".piece")) await new Promise(resolve => setTimeout(resolve, 20));
    const event = new KeyboardEvent("keydown", { ...press, bubbles: true, cancelable: true });
    return !document.querySelector(".piece").dispatchEvent(event);
  };
}

await withPage([prepare], async run => {
  const isTaken = press => run(`isTaken(${JSON.stringify(press)})`);
  for (const key of ["ArrowLeft", "ArrowRight", "ArrowUp", "ArrowDown"]) {
    assert.ok(await isTaken({ key }), `${key} wasn't taken`);
    for (const held of ["altKey", "ctrlKey", "metaKey"]) {
      assert.ok(!await isTaken({ key, [held]: true }), `${key} was taken with ${held}`);
    }
  }
});
