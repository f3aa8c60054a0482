#!/usr/bin/env node
// Records what the built page really plays, and checks that it's the fish's tones and nothing else.
import { withPage } from "./support/chromium.mjs";
import { expectSingledOut, expectTones, isAtFullLevel, prepare } from "./support/tap.mjs";

await withPage(prepare, async run => {
  // A second in, Ada and Cleo have leaned to either side of C, and throb at 6 Hz.
  const founders = [261, 329.99, 267, 395.96];
  await run(`press("Listen to the tank").then(() => advance(60))`);
  expectTones(await run("record()"), founders);

  await run(`press("Sound")`);
  expectTones(await run("record()"), founders, level => level < 0.00001);

  await run(`press("Sound")`);
  expectTones(await run("record()"), founders);

  await run(`press("Bo").then(() => press("Single out"))`);
  expectSingledOut(await run("record()"), founders, 1);
  await run(`press("Single out")`);
  expectTones(await run("record()"), founders);

  // Close to Dov, the other three are only just there.
  await run(`press("Dov").then(() => press("Listen close"))`);
  const isCloseToDov = (level, fish) => fish === 3 ? isAtFullLevel(level) : level > 0.001 && level < 0.002;
  expectTones(await run("record()"), founders, isCloseToDov);

  // Without Bo, there's one tone fewer.
  await run(`press("Bo").then(() => press("Give away…")).then(() => press("Give away"))`);
  expectTones(await run("record()"), [261, 267, 395.96]);
});
