// Taps what the page plays in real time, while its tank is held still.
import assert from "node:assert/strict";

// This runs in the page, after takeControl.
export function addTap() {
  let tap;
  window.oscillators = new Set();

  window.advance = async (ticks, ticksAFrame = 1) => {
    for (let tick = 0; tick < ticks; tick += ticksAFrame) await runFrame(ticksAFrame);
  };

  const connect = AudioNode.prototype.connect;
  AudioNode.prototype.connect = function (target) {
    if (target instanceof AudioParam) throw Error("one signal modulates another");
    if (target instanceof AudioDestinationNode) {
      tap ??= new AnalyserNode(this.context, { fftSize: 32768 });
      connect.call(this, tap);
    }
    if (this instanceof OscillatorNode) {
      oscillators.add(this);
      this.level = target;
      this.addEventListener("ended", () => oscillators.delete(this));
    }
    return connect.call(this, target);
  };

  window.record = async () => {
    const until = tap.context.currentTime + 1.8;
    while (tap.context.currentTime < until) await pause(50);
    const samples = new Float32Array(tap.fftSize);
    tap.getFloatTimeDomainData(samples);
    return { samples: [...samples], rate: tap.context.sampleRate, oscillators: oscillators.size };
  };
}

const dot = (a, b) => a.reduce((sum, value, at) => sum + value * b[at], 0);

// Takes the steady sine waves that fit best out of a recording. Any tremolo, distortion or extra
// tone is left over.
function separate({ samples, rate }, frequencies) {
  const waves = frequencies.flatMap(hertz =>
    [Math.sin, Math.cos].map(wave => samples.map((_, at) => wave(2 * Math.PI * hertz * at / rate))));
  const amounts = waves.map(() => 0);
  let rest = samples;
  for (let round = 0; round < 8; round++) {
    waves.forEach((wave, index) => {
      const amount = dot(rest, wave) / dot(wave, wave);
      amounts[index] += amount;
      rest = rest.map((value, at) => value - amount * wave[at]);
    });
  }
  const levels = frequencies.map((_, index) => Math.hypot(amounts[2 * index], amounts[2 * index + 1]));
  return { levels, leftOver: Math.sqrt(dot(rest, rest) / rest.length) };
}

// Each fish has a sixth of the full scale, less what the volume and the stereo mix take off.
export const isAtFullLevel = level => level > 0.05 && level < 0.06;

// One tone is ten times as strong as the rest together, and once to twice as strong as a founder's.
export function expectSingledOut(recording, frequencies, singled) {
  const { levels } = separate(recording, frequencies);
  const rest = levels.reduce((sum, level) => sum + level) - levels[singled];
  assert.ok(levels[singled] >= 10 * rest, `the rest are too strong: ${levels}`);
  expectTones(recording, frequencies, (level, at) => at === singled ? level > 0.06 && level < 0.11 : level > 0.0002);
}

export function expectTones(recording, frequencies, isRightLevel = isAtFullLevel) {
  const { levels, leftOver } = separate(recording, frequencies);
  assert.equal(recording.oscillators, frequencies.length);
  assert.ok(levels.every(isRightLevel), `a tone is at the wrong level: ${levels}`);
  assert.ok(leftOver < 0.0001, `something else is sounding, at ${leftOver}`);
}
