// Uses a page by its mouse and keyboard, so that a press lands on whatever is at that spot. It also
// sets up the window and the storage, and reads back what the page shows and has saved.
import { setTimeout as sleep } from "node:timers/promises";

export function personAt(page) {
  // The middle of the control that has this label, once it's been scrolled to. A field's text is
  // selected, ready to be replaced.
  const find = label => page.run(label => {
    const control = [...document.querySelectorAll("button, input")].findLast(it =>
      it.checkVisibility() && (it.ariaLabel ?? (it.labels[0] ?? it).textContent).trim() === label);
    if (!control) throw new Error(`there's no "${label}"`);
    document.getAnimations().forEach(it => it.finish());
    control.scrollIntoView({ block: "center" });
    control.select?.();
    const { x, y, width, height } = control.getBoundingClientRect();
    return { x: x + width / 2, y: y + height / 2, width, height };
  }, label);

  const drawn = () => page.run(() => {});

  async function clickAt({ x, y }) {
    await Promise.all(["mousePressed", "mouseReleased"].map(type =>
      page.send("Input.dispatchMouseEvent", { type, x, y, button: "left", clickCount: 1 })));
    await drawn();
  }

  // The page drops a press that comes within half a second of one at the same spot.
  let last;
  async function click(label) {
    const spot = await find(label);
    if (last && Math.hypot(spot.x - last.x, spot.y - last.y) < 60) await sleep(550);
    await clickAt(last = spot);
  }

  async function clickEach(buttons) {
    for (const label of buttons) await click(label);
  }

  // A click has to find its spot, and may wait before it's made, so it reaches the page late and
  // lands on whatever is there by then. This presses the button itself, at once, even if it's
  // covered, hidden or has moved. It's for steps that are timed or raced, for a page that's laid
  // out for paper, and for setting a scene in which a click could land on a message.
  const pressInPage = label => page.run(label => {
    const button = [...document.querySelectorAll("button")].find(it => (it.ariaLabel ?? it.textContent).trim() === label);
    if (!button) throw new Error(`there's no "${label}"`);
    button.click();
  }, label);

  const pressKey = (key, details) => Promise.all(["keyDown", "keyUp"].map(type =>
    page.send("Input.dispatchKeyEvent", { type, key, ...details })));

  // Replaces what's in a field. The text is "pasted", "typed" key by key, or "composed" as it is in
  // Japanese input.
  async function write(label, text, how = "pasted") {
    await find(label);
    if (how === "typed") {
      await Promise.all([...text].map(letter => pressKey(letter, { text: letter })));
    } else {
      for (let size = 1; how === "composed" && size <= text.length; size++) {
        await page.send("Input.imeSetComposition", { text: text.slice(0, size), selectionStart: size, selectionEnd: size });
      }
      await page.send("Input.insertText", { text });
    }
  }

  async function enter(label, text, how) {
    await write(label, text, how);
    await pressKey("Enter", { text: "\r", windowsVirtualKeyCode: 13 });
  }

  async function hold(set, plate) {
    await click(`Job sheet for ${set}`);
    await write("Plate", plate);
    await click("Hold this set");
  }

  const release = number => clickEach([`Open job ${number}`, "Release this set", "Release"]);

  async function startAfresh(saved = {}) {
    await page.run(saved => {
      localStorage.clear();
      sessionStorage.clear();
      for (const key in saved) localStorage.setItem(key, JSON.stringify(saved[key]));
    }, saved);
    await page.open();
  }

  const resize = (width, height) =>
    page.send("Emulation.setDeviceMetricsOverride", { width, height, deviceScaleFactor: 1, mobile: false });
  const showOn = (media, scheme = "light") =>
    page.send("Emulation.setEmulatedMedia", { media, features: [{ name: "prefers-color-scheme", value: scheme }] });
  const labels = selector =>
    page.run(selector => [...document.querySelectorAll(selector)].map(it => it.ariaLabel), selector);
  const texts = selector =>
    page.run(selector => [...document.querySelectorAll(selector)].map(it => it.textContent.trim()), selector);
  const saved = key => page.run(key => JSON.parse(localStorage.getItem(key)), key);
  const messages = () => texts(".toast, #notices, .field-error, .job-sheet .alert");

  return {
    find, clickAt, click, clickEach, pressInPage, write, enter, hold, release,
    startAfresh, resize, showOn, labels, texts, saved, messages,
  };
}
