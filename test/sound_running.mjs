#!/usr/bin/env node
// Listens to the founders through a day, a night and a hatching.
import assert from "node:assert/strict";
import { expectOnlyTheFish, sizesIn, whoEver } from "./support/model.mjs";
import { record } from "./support/studio.mjs";

const recording = await record(async () => {
  await press("Listen to the tank");

  // Ada and Cleo throb, and one of them slides away.
  await advance(4 * 60);
  await press("Cleo", "Reed", "Court Dov");
  await advance(6 * 60);
  await press("Serve dinner");
  await advance(24 * 60);
});

expectOnlyTheFish(recording);

// The recording has to have had all of these in it.
const isBetweenNotes = ({ voice }) => voice.pitch > 290_00 && voice.pitch < 300_00;
assert.notDeepEqual(whoEver(recording, isBetweenNotes), []);
assert.deepEqual(whoEver(recording, fish => fish.voice.is_chirping), [2, 3]);
assert.deepEqual(whoEver(recording, fish => fish.appetite === "fed"), [0, 1, 2, 3]);
assert.deepEqual(sizesIn(recording), [4, 5]);
