// What a tank should sound like, worked out from its fish alone: one sine wave each, added up. It
// shares no code with the page.
import assert from "node:assert/strict";
import { samplesPerTick } from "./studio.mjs";

const rate = 60 * samplesPerTick;
const notes = [176, 220, 264, 330, 396, 495, 594];

// How much of the way to its target a value goes in one sample.
const easing = seconds => 1 - Math.exp(-1 / (seconds * rate));
const pitchEasing = easing(0.012), levelEasing = easing(0.06);

const samplesOf = tick => Array.from({ length: samplesPerTick }, (_, at) => tick * samplesPerTick + at);

function hertzOf({ pitch, note, range, is_chirping }) {
  return is_chirping ? notes[note < range.highest ? note + 1 : note - 1] : pitch / 100;
}

function tonesAt({ school, ear, single }) {
  const near = school.find(fish => fish.id === ear)?.body.place;
  const weights = school.map(({ body: { place } }) => {
    const distance = near ? Math.hypot(place.x - near.x, place.y - near.y) : 0;
    return Math.max(0.02, 1 / (1 + (distance / 130) ** 4));
  });
  const total = Math.max(6, weights.reduce((sum, weight) => sum + weight));
  const levelOf = (fish, at) => {
    if (single !== null) return fish.id === single ? 0.3 : 0.001;
    return Math.floor(10_000 * weights[at] / total) / 10_000;
  };
  return new Map(school.map((fish, at) => [fish.id, {
    hertz: hertzOf(fish.voice),
    level: levelOf(fish, at),
    pan: (fish.body.place.x / 1000 - 0.5) * 1.2,
  }]));
}

function synthesize(moments) {
  const [left, right] = [0, 1].map(() => new Float64Array(moments.length * samplesPerTick));
  const waves = [], strengths = [];
  let master = 0;
  moments.forEach((moment, tick) => {
    const tones = tonesAt(moment);
    for (const wave of waves) wave.isFading ||= !tones.has(wave.id);
    for (const [id, { hertz, pan }] of tones) {
      if (waves.some(wave => wave.id === id && !wave.isFading)) continue;
      waves.push({ id, hertz, pan, level: 0, phase: 0, aim: { pan } });
    }

    for (const wave of waves) {
      const tone = wave.isFading ? { ...wave.aim, level: 0 } : tones.get(wave.id);

      // A fish's side follows it in steps.
      wave.aim = { ...tone, pan: Math.abs(tone.pan - wave.aim.pan) > 0.02 ? tone.pan : wave.aim.pan };
    }

    for (const at of samplesOf(tick)) {
      for (const wave of waves) {
        const value = master * wave.level * Math.sin(wave.phase), angle = (wave.pan + 1) * Math.PI / 4;
        left[at] += value * Math.cos(angle);
        right[at] += value * Math.sin(angle);
        wave.phase += 2 * Math.PI * wave.hertz / rate;
        wave.hertz += (wave.aim.hertz - wave.hertz) * pitchEasing;
        wave.level += (wave.aim.level - wave.level) * levelEasing;
        wave.pan += (wave.aim.pan - wave.pan) * levelEasing;
      }
      master += ((moment.volume / 100) ** 2 - master) * levelEasing;
    }

    strengths.push(master * Math.hypot(...waves.map(wave => wave.level)));
  });
  return { left, right, strengths };
}

// Chromium's waves drift up to a hundredth of a radian from these, which leaves about 0.5% of the
// sound over. One wrong fish among twenty would leave over 20%.
const tolerance = 0.02;

// Takes the model's sound out of each tick of a recording, and expects next to nothing to be left.
export function expectOnlyTheFish({ moments, left, right }) {
  const model = synthesize(moments);
  model.strengths.forEach((strength, tick) => {
    const errors = samplesOf(tick).flatMap(at => [left[at] - model.left[at], right[at] - model.right[at]]);
    const leftOver = Math.hypot(...errors) * Math.sqrt(2 / samplesPerTick);
    assert.ok(
      leftOver <= tolerance * strength + 1e-6,
      `at tick ${tick}, ${moments[tick].school.length} fish make ${strength}, and the page is off by ${leftOver}`,
    );
  });
}

// The sizes that the school went through, in order.
export function sizesIn({ moments }) {
  return moments.map(({ school }) => school.length).filter((size, at, sizes) => size !== sizes[at - 1]);
}

// The ids of the fish that ever did this during a recording.
export function whoEver({ moments }, did) {
  const ids = moments.flatMap(({ school }) => school.filter(did).map(fish => fish.id));
  return [...new Set(ids)].sort((a, b) => a - b);
}
