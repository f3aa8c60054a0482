#!/usr/bin/env node
// Records what the built page really plays, and checks that it's the fish's tones and nothing else.
import assert from "node:assert/strict";
import { withPage } from "./support/chromium.mjs";

// This runs in the page. It takes over the frames, so that the tank stands still while it's recorded.
function prepare() {
  const pause = ms => new Promise(resolve => setTimeout(resolve, ms));
  let frames = [], now = 0, tap;
  window.oscillators = new Set();
  window.requestAnimationFrame = callback => frames.push(callback);

  window.advance = async ticks => {
    for (let tick = 0; tick < ticks; tick++) {
      now += 1000 / 60;
      for (const callback of frames.splice(0)) callback(now);
      await pause(0);
    }
  };

  window.press = async label => {
    const isWanted = button => (button.ariaLabel ?? button.textContent).trim() === label;
    const find = () => [...document.querySelectorAll("button")].find(isWanted);
    while (!find()) await pause(20);
    find().click();
    await advance(2);
  };

  const connect = AudioNode.prototype.connect;
  AudioNode.prototype.connect = function (target) {
    if (target instanceof AudioParam) throw Error("one signal modulates another");
    if (target instanceof AudioDestinationNode) {
      tap ??= new AnalyserNode(this.context, { fftSize: 32768 });
      connect.call(this, tap);
    }
    if (this instanceof OscillatorNode) {
      oscillators.add(this);
      this.addEventListener("ended", () => oscillators.delete(this));
    }
    return connect.call(this, target);
  };

  window.record = async () => {
    const until = tap.context.currentTime + 1.8;
    while (tap.context.currentTime < until) await pause(50);
    const samples = new Float32Array(tap.fftSize);
    tap.getFloatTimeDomainData(samples);
    return { samples: [...samples], rate: tap.context.sampleRate, oscillators: oscillators.size };
  };
}

const dot = (a, b) => a.reduce((sum, value, at) => sum + value * b[at], 0);

// Takes the steady sine waves that fit best out of a recording. Any tremolo, distortion or extra
// tone is left over.
function separate({ samples, rate }, frequencies) {
  const waves = frequencies.flatMap(hertz =>
    [Math.sin, Math.cos].map(wave => samples.map((_, at) => wave(2 * Math.PI * hertz * at / rate))));
  const amounts = waves.map(() => 0);
  let rest = samples;
  for (let round = 0; round < 8; round++) {
    waves.forEach((wave, index) => {
      const amount = dot(rest, wave) / dot(wave, wave);
      amounts[index] += amount;
      rest = rest.map((value, at) => value - amount * wave[at]);
    });
  }
  const levels = frequencies.map((_, index) => Math.hypot(amounts[2 * index], amounts[2 * index + 1]));
  return { levels, leftOver: Math.sqrt(dot(rest, rest) / rest.length) };
}

// Each fish has a sixth of the full scale, less what the volume and the stereo mix take off.
const isAtFullLevel = level => level > 0.05 && level < 0.06;

function expectTones(recording, frequencies, isRightLevel = isAtFullLevel) {
  const { levels, leftOver } = separate(recording, frequencies);
  assert.equal(recording.oscillators, frequencies.length);
  assert.ok(levels.every(isRightLevel), `a tone is at the wrong level: ${levels}`);
  assert.ok(leftOver < 0.0001, `something else is sounding, at ${leftOver}`);
}

await withPage(prepare, async run => {
  // A second in, Ada and Cleo have leaned to either side of C, and throb at 6 Hz.
  const founders = [261, 329.99, 267, 395.96];
  await run(`press("Listen to the tank").then(() => advance(60))`);
  expectTones(await run("record()"), founders);

  await run(`press("Sound")`);
  expectTones(await run("record()"), founders, level => level < 0.00001);

  await run(`press("Sound")`);
  expectTones(await run("record()"), founders);

  // Close to Dov, the other three are only just there.
  await run(`press("Dov").then(() => press("Listen close"))`);
  const isCloseToDov = (level, fish) => fish === 3 ? isAtFullLevel(level) : level > 0.001 && level < 0.002;
  expectTones(await run("record()"), founders, isCloseToDov);

  // Without Bo, there's one tone fewer.
  await run(`press("Bo").then(() => press("Give away…")).then(() => press("Give away"))`);
  expectTones(await run("record()"), [261, 267, 395.96]);
});
