// Records a running tank. The page gets an audio context that renders only when it's told to, so
// each tick of the tank is exactly a sixtieth of a second of sound, however slow the machine is.
import { withPage } from "./chromium.mjs";

// Web Audio renders 128 samples at a time.
export const samplesPerTick = 256;

// This runs in the page.
function prepare(samplesPerTick) {
  const rate = 60 * samplesPerTick, longestSeconds = 40;
  const pause = () => new Promise(resolve => setTimeout(resolve));
  const find = (selector, label) => [...document.querySelectorAll(selector)]
    .find(element => (element.ariaLabel ?? element.textContent).trim() === label);
  const moments = [];
  let frames = [], now = 0, context, rendered, ear = null, single = null;

  window.requestAnimationFrame = callback => frames.push(callback);
  window.AudioContext = function () {
    if (context) throw Error("the page opened a second audio context");
    context = new OfflineAudioContext(2, longestSeconds * rate, rate);
    context.resume = async () => {};
    return context;
  };

  const resume = () => OfflineAudioContext.prototype.resume.call(context);

  // Nudging a shelter there and back makes the page save the tank, where it can be read.
  window.readTank = () => {
    localStorage.removeItem("tank");
    for (const key of ["ArrowDown", "ArrowUp"]) {
      find(".piece", "Reed shelter").dispatchEvent(new KeyboardEvent("keydown", { key, bubbles: true }));
    }
    return JSON.parse(localStorage.tank);
  };

  // Renders one tick of sound, and notes what was in the tank meanwhile.
  async function listen(school) {
    const isOn = find("button", "Sound").ariaPressed === "true";
    const volume = isOn ? Number(find("input", "Volume").value) : 0;
    moments.push({ school, ear, single, volume });
    const suspended = context.suspend((moments.length * samplesPerTick - 1) / rate);
    if (rendered) await resume(); else rendered = context.startRendering();
    await suspended;
  }

  window.advance = async ticks => {
    for (let tick = 0; tick < ticks; tick++) {
      now += 1000 / 60;
      for (const callback of frames.splice(0)) callback(now);
      await pause();
      if (context) await listen(readTank().school);
    }
  };

  // Time passes with no frames, as in a hidden tab, and nothing touches the page.
  window.hold = async ticks => {
    for (let tick = 0; tick < ticks; tick++) await listen(JSON.parse(localStorage.tank).school);
  };

  window.press = async label => {
    while (!find("button", label)) await pause();
    find("button", label).click();
    await pause();
  };

  window.setVolume = async percent => {
    find("input", "Volume").value = percent;
    find("input", "Volume").dispatchEvent(new Event("input", { bubbles: true }));
    await pause();
  };

  // Tells the recording which fish the keeper is listening close to, or has singled out.
  window.expectEarAt = id => { ear = id; };
  window.expectSingled = id => { single = id; };

  // To the browser, a frame's write is another tab's.
  window.saveInAnotherTab = async tank => {
    const other = document.body.appendChild(document.createElement("iframe"));
    const heard = new Promise(resolve => addEventListener("storage", resolve, { once: true }));
    other.contentWindow.localStorage.setItem("tank", JSON.stringify(tank));
    await heard;
    await pause();
    other.remove();
  };

  window.finish = async () => {
    await resume();
    const buffer = await rendered;
    const side = index => [...buffer.getChannelData(index).subarray(0, moments.length * samplesPerTick)];
    return JSON.stringify({ moments, left: side(0), right: side(1) });
  };
}

// Runs `scene` in the page, with these arguments. The recording starts when the sound is turned on,
// and has a moment for each tick.
export async function record(scene, ...args) {
  let recording;
  await withPage(`() => (${prepare})(${samplesPerTick})`, async run => {
    await run(`(${scene})(...${JSON.stringify(args)})`);
    recording = JSON.parse(await run("finish()"));
  });
  return recording;
}
