// Records a running tank. The page gets an audio context that renders only when it's told to, so
// each tick of the tank is exactly a sixtieth of a second of sound, however slow the machine is.
import { withPage } from "./chromium.mjs";
import { takeControl } from "./controls.mjs";

// Web Audio renders 128 samples at a time.
export const samplesPerTick = 256;

// This runs in the page, after takeControl.
function addStudio(samplesPerTick) {
  const rate = 60 * samplesPerTick, longestSeconds = 40;
  const moments = [];
  let context, rendered, ear = null, single = null;

  window.AudioContext = function () {
    if (context) throw Error("the page opened a second audio context");
    context = new OfflineAudioContext(2, longestSeconds * rate, rate);
    context.resume = async () => {};
    return context;
  };

  const resume = () => OfflineAudioContext.prototype.resume.call(context);

  // Nudging a shelter there and back makes the page save the tank, where it can be read.
  window.readTank = () => {
    localStorage.removeItem("tank");
    for (const key of ["ArrowDown", "ArrowUp"]) {
      const event = new KeyboardEvent("keydown", { key, bubbles: true });
      findLabeled(".piece", "Reed shelter").dispatchEvent(event);
    }
    return JSON.parse(localStorage.tank);
  };

  // Renders one tick of sound, and notes what was in the tank meanwhile.
  async function listen(school) {
    const isOn = findLabeled("button", "Sound").ariaPressed === "true";
    const volume = isOn ? Number(findLabeled("input", "Volume").value) : 0;
    moments.push({ school, ear, single, volume });
    const suspended = context.suspend((moments.length * samplesPerTick - 1) / rate);
    if (rendered) await resume(); else rendered = context.startRendering();
    await suspended;
  }

  window.advance = async ticks => {
    for (let tick = 0; tick < ticks; tick++) {
      await runFrame(1);
      if (context) await listen(readTank().school);
    }
  };

  // Time passes with no frames, as in a hidden tab, and nothing touches the page.
  window.hold = async ticks => {
    for (let tick = 0; tick < ticks; tick++) await listen(JSON.parse(localStorage.tank).school);
  };

  window.setVolume = async percent => {
    findLabeled("input", "Volume").value = percent;
    findLabeled("input", "Volume").dispatchEvent(new Event("input", { bubbles: true }));
    await pause(0);
  };

  // Tells the recording which fish the keeper is listening close to, or has singled out.
  window.expectEarAt = id => { ear = id; };
  window.expectSingled = id => { single = id; };

  window.finish = async () => {
    await resume();
    const buffer = await rendered;
    const side = index => [...buffer.getChannelData(index).subarray(0, moments.length * samplesPerTick)];
    return JSON.stringify({ moments, left: side(0), right: side(1) });
  };
}

// Runs `scene` in the page, with these arguments. The recording starts when the sound is turned on,
// and has a moment for each tick.
export async function record(scene, ...args) {
  let recording;
  await withPage([takeControl, `() => (${addStudio})(${samplesPerTick})`], async run => {
    await run(`(${scene})(...${JSON.stringify(args)})`);
    recording = JSON.parse(await run("finish()"));
  });
  return recording;
}
