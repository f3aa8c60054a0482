#!/usr/bin/env node
// Listens to twenty fish, by day and by night, and as one tank takes another's place.
import assert from "node:assert/strict";
import { expectOnlyTheFish, sizesIn, whoEver } from "./support/model.mjs";
import { fullTank } from "./support/samples.mjs";
import { record } from "./support/studio.mjs";

const recording = await record(async fullTank => {
  await press("Ada");
  await saveInAnotherTab(fullTank);
  await press("Listen to the tank");
  await advance(4 * 60);

  await press("Listen close");
  expectEarAt(0);
  await advance(60);
  await press("Serve dinner");
  await advance(2 * 60);
  await press("Listen close");
  expectEarAt(null);
  await setVolume(100);
  await advance(3 * 60);

  // The tones keep up with the tank while the sound is off.
  await press("Sound");
  await advance(30);
  await press("Give away…", "Give away");
  await advance(6);
  await press("Sound");
  await advance(60);

  await press("New tank", "Start over");
  await advance(2 * 60);

  // This tab is hidden when the other one saves.
  await saveInAnotherTab(fullTank);
  await hold(60);
  await advance(60);
}, fullTank);

expectOnlyTheFish(recording);

// The recording has to have had all of these in it.
const mates = fullTank.pairs.flatMap(pair => [pair.first, pair.second]).sort((a, b) => a - b);
assert.deepEqual(whoEver(recording, fish => fish.voice.is_chirping), mates);
assert.deepEqual(sizesIn(recording), [20, 19, 4, 20]);
