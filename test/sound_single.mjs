#!/usr/bin/env node
// Listens to fish that are singled out, among the founders and then among twenty. The model eases
// every change of level, so a click or a late change would be left over.
import assert from "node:assert/strict";
import { expectOnlyTheFish, sizesIn, whoEver } from "./support/model.mjs";
import { fullTank } from "./support/samples.mjs";
import { record } from "./support/studio.mjs";

const recording = await record(async fullTank => {
  // Presses these buttons, and listens for this many ticks with that fish singled out, or none.
  async function hear(labels, id, ticks) {
    await press(...labels);
    expectSingled(id);
    await advance(ticks);
  }

  await hear(["Listen to the tank"], null, 30);
  await hear(["Bo", "Single out"], 1, 30);
  await hear(["Single out"], null, 30);

  // Ada and Cleo throb, and one of them slides away.
  await hear(["Ada", "Single out"], 0, 2 * 60);
  expectEarAt(0);
  await hear(["Listen close"], null, 30);
  expectEarAt(null);
  await hear(["Single out"], 0, 30);
  await hear(["Dov"], 3, 30);
  await hear(["Cleo", "Reed"], 2, 3);
  await hear(["Ada", "Court Bo"], 0, 5 * 60);
  await hear(["Serve dinner"], 0, 4 * 60);

  // This is another tank, which ends it. The model has to see the pitches that the new tones
  // start from, before a tick sets one chirping.
  await saveInAnotherTab(fullTank);
  expectSingled(null);
  await hold(1);
  await hear([], null, 30);
  await hear(["Single out"], 0, 60);
  await hear(["Serve dinner"], 0, 60);
  await hear(["Close"], null, 30);
}, fullTank);

expectOnlyTheFish(recording);

// The recording has to have had all of these in it.
const singled = {
  moments: recording.moments.map(({ school, single }) => ({ school: school.filter(fish => fish.id === single) })),
};
assert.deepEqual(whoEver(singled, fish => fish.voice.is_chirping), [0]);
assert.deepEqual(whoEver(singled, ({ voice }) => voice.pitch > 290_00 && voice.pitch < 300_00), [0]);
assert.deepEqual(sizesIn(recording), [4, 20]);
