// What a script can do to the page, however it's listening.

// This runs in the page. It takes over the frames, so that the tank stands still between them.
export function takeControl() {
  let frames = [], now = 0;
  window.requestAnimationFrame = callback => frames.push(callback);
  window.pause = ms => new Promise(resolve => setTimeout(resolve, ms));

  // Draws one frame, this many ticks after the last.
  window.runFrame = async ticks => {
    now += ticks * 1000 / 60;
    for (const callback of frames.splice(0)) callback(now);
    await pause(0);
  };

  window.findLabeled = (selector, label) => [...document.querySelectorAll(selector)]
    .find(element => (element.ariaLabel ?? element.textContent).trim() === label);

  // Presses these buttons in turn, each once it's there. No time passes in the tank.
  window.press = async (...labels) => {
    for (const label of labels) {
      while (!findLabeled("button", label)) await pause(20);
      findLabeled("button", label).click();
      await pause(0);
    }
  };

  // To the browser, a frame's write is another tab's.
  window.saveInAnotherTab = async tank => {
    const other = document.body.appendChild(document.createElement("iframe"));
    const heard = new Promise(resolve => addEventListener("storage", resolve, { once: true }));
    other.contentWindow.localStorage.setItem("tank", JSON.stringify(tank));
    await heard;
    await pause(0);
    other.remove();
  };
}
