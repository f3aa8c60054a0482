#!/usr/bin/env node
// Records what the built page really plays, and checks that it's the fish's tones and nothing else.
import { withPage } from "./support/chromium.mjs";
import { takeControl } from "./support/controls.mjs";
import { addTap, expectSingledOut, expectTones, isAtFullLevel } from "./support/tap.mjs";

await withPage([takeControl, addTap], async run => {
  // Two ticks pass in the tank after each of these.
  async function press(...labels) {
    for (const label of labels) await run(`press(${JSON.stringify(label)}).then(() => advance(2))`);
  }

  // A second in, Ada and Cleo have leaned to either side of C, and throb at 6 Hz.
  const founders = [261, 329.99, 267, 395.96];
  await press("Listen to the tank");
  await run("advance(60)");
  expectTones(await run("record()"), founders);

  await press("Sound");
  expectTones(await run("record()"), founders, level => level < 0.00001);

  await press("Sound");
  expectTones(await run("record()"), founders);

  await press("Bo", "Single out");
  expectSingledOut(await run("record()"), founders, 1);
  await press("Single out");
  expectTones(await run("record()"), founders);

  // Close to Dov, the other three are only just there.
  await press("Dov", "Listen close");
  const isCloseToDov = (level, fish) => fish === 3 ? isAtFullLevel(level) : level > 0.001 && level < 0.002;
  expectTones(await run("record()"), founders, isCloseToDov);

  // Without Bo, there's one tone fewer.
  await press("Bo", "Give away…", "Give away");
  expectTones(await run("record()"), [261, 267, 395.96]);
});
