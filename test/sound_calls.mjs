#!/usr/bin/env node
// Listens as the keeper goes out on calls and comes home.
import assert from "node:assert/strict";
import { withPage } from "./support/chromium.mjs";
import { takeControl } from "./support/controls.mjs";
import { fullTank } from "./support/samples.mjs";
import { addTap, expectSingledOut, expectTones } from "./support/tap.mjs";

// This runs in the page. It numbers the oscillators, and gives where each was last sent.
function watch() {
  const setTarget = AudioParam.prototype.setTargetAtTime;
  AudioParam.prototype.setTargetAtTime = function (aim, ...rest) {
    this.aim = aim;
    return setTarget.call(this, aim, ...rest);
  };

  let count = 0;
  window.tones = () => [...oscillators].map(wave => ({
    number: wave.number ??= count++,
    hertz: wave.frequency.aim ?? wave.frequency.value,
    level: wave.level.gain.aim,
  }));
}

await withPage([takeControl, addTap, watch], async run => {
  const tones = () => run("tones()");
  const press = (...labels) => run(`press(...${JSON.stringify(labels)})`);

  // Every tone fades out where it was, and the next tank's fish get tones of their own.
  async function travel(labels, fishCount) {
    const before = await tones();
    await press(...labels);
    for (const tone of await tones()) {
      const was = before.find(other => other.number === tone.number);
      if (was) assert.deepEqual(tone, { ...was, level: 0 });
    }

    const recording = await run("record()");
    assert.equal(recording.oscillators, fishCount);
    return recording;
  }

  async function dine() {
    await press("Serve dinner");
    await run("advance(21 * 60, 12)");
  }

  await press("Listen to the tank");
  await run("advance(10 * 60, 12)");
  const founders = (await tones()).map(tone => tone.hertz);
  expectTones(await run("record()"), founders);

  // A second into call 1, Edie and Gus have leaned to either side of E.
  await travel(["House calls", "Start call 1"], 4);
  await run("advance(60)");
  const kitchen = [333, 396.06, 327, 264.03];
  expectTones(await run("record()"), kitchen);

  await press("Hana", "Single out");
  expectSingledOut(await run("record()"), kitchen, 3);
  const hana = (await tones())[3];
  await press("Edie");
  expectSingledOut(await run("record()"), kitchen, 0);

  await press("Listen close");
  const [edie, ...others] = await tones();
  assert.ok(edie.hertz === 333 && others.every(tone => tone.level < edie.level));
  await press("Clear the water");
  assert.deepEqual(await tones(), [edie, ...others]);

  await travel(["Start again"], 4);
  await press("Edie", "Single out", "Reed", "Serve dinner");

  // Edie is as strong as Hana was, all the while that she swims and eats.
  for (let second = 0; second < 21; second++) {
    await run("advance(60, 12)");
    assert.equal((await tones())[0].level, hana.level);
  }

  await travel(["Next call"], 6);

  const beforeSwap = await tones();
  await press("Milo", "Moss", "Swap with Juno");
  assert.deepEqual(await tones(), beforeSwap);
  await dine();
  await dine();
  assert.deepEqual((await tones()).map(tone => tone.number), beforeSwap.map(tone => tone.number));

  expectTones(await travel(["Go home"], 4), founders);

  // This tank has fish with the same ids as call 1's.
  await run(`saveInAnotherTab(${JSON.stringify(fullTank)})`);
  await travel(["House calls", "Start call 1"], 4);
  await travel(["Go home"], 20);
});
