#!/usr/bin/env node
// Enters numbers as they're pasted or typed in Japan, and reads back what was saved. A browser can
// change an entry before the page sees it, which a simulated one doesn't.
import { check } from "./support/check.mjs";
import { withPage } from "./support/chromium.mjs";
import { personAt } from "./support/person.mjs";
import { iwaSet, iwaWheel } from "./support/sample.mjs";

// Each is an entry and the number that it means, if it means one. All but the first may be refused,
// except that a field which goes below 0 has to read −.
function entries() {
  const wide = text => text.replace(/\d/g, digit => "０１２３４５６７８９"[digit]);
  const signed = [..."-−－ーｰ‐–—"].map(minus => [`${minus}2`, -2]);
  const pointed = [..."。．,，、・·٫"].flatMap(point => [[`0${point}5`, 0.5], [`1${point}0`, 1]]);
  const spellings = [...signed, ...pointed].map(([text, meant], at) => [at % 3 ? text : wide(text), meant]);
  const others = ["1 0", "1/0", "1-0", "1x0", "1〜2", "1万", "2k", "1O", "1²", "①0", "(2)", "▲2", "2 in"];
  return [["7", 7], ...others.map(text => [text, undefined]), ...spellings];
}

// Gives the number that the field is left with, and whether there was a message, which it dismisses.
async function leaveField() {
  const field = document.activeElement;
  field.blur();
  await new Promise(requestAnimationFrame);
  const buttons = document.querySelectorAll(".toast-dismiss, #notices button");
  buttons.forEach(it => it.click());
  return [Number(field.value), buttons.length > 0];
}

await withPage(process.env.SITE, async page => {
  const person = personAt(page);
  await person.resize(800, 500);
  await page.open();
  const setCount = async () => (await person.texts(".offers td > b")).length;
  const valueOf = label => page.run(label => document.querySelector(`[aria-label="${label}"]`).value, label);

  await person.hold(iwaSet, "AB 12");
  await person.enter("Past the fender", "−2");
  check("the limit after −2", (await person.saved("limits")).max_projection, -2);
  check("the sets after −2", await setCount(), 7);
  await person.clickEach(["Jobs", "Open job 1", "Fit this set"]);
  check("job 1's sheet", await person.texts(".failures"),
    ["This set can't be fitted within the current limits. Too far out at the fender."]);
  check("job 1", (await person.saved("stock")).book.jobs[0].state, "held");

  for (const [label, text, shown, sets] of [
    ["Past the fender", "−5", "-5", 7],
    ["Past the fender", "ー５", "-5", 7],
    ["Past the fender", "－６", "-6", 7],
    ["Speedometer change", "０。５", "0.5", 7],
    ["Speedometer change", "0,5", "0.5", 7],
    ["Speedometer change", "０．７", "0.7", 7],
    ["Budget for the set", "150,000", "150000", 3],
  ]) {
    for (const how of ["pasted", "typed", "composed"]) {
      await person.startAfresh();
      await person.enter(label, text, how);
      await page.open();
      check(`${label}, with ${text} ${how}`, [await valueOf(label), await setCount()], [shown, sets]);
    }
  }

  for (const [text, count, messages] of [["−4", "5", 1], ["1,2", "5", 1], ["4。0", "4", 0]]) {
    await person.startAfresh();
    await person.click("Wheel stock");
    await person.enter(`Count of ${iwaWheel}`, text);
    check(`the count and the messages after ${text}`,
      [await valueOf(`Count of ${iwaWheel}`), (await person.messages()).length], [count, messages]);
  }

  // This covers every field among the limits, and every one in a row of the stock.
  for (const screen of ["Finder", "Wheel stock"]) {
    await person.startAfresh();
    await person.click(screen);
    const labels = await person.labels("main :is(.limits, tbody tr:first-child) input");
    check(`the fields under ${screen}`, labels.length >= 2, true);

    for (const label of labels) {
      let before;
      for (const [at, [text, meant]] of entries().entries()) {
        await person.enter(label, text, ["pasted", "typed", "composed"][at % 3]);
        const [now, isRefused] = await page.run(leaveField);
        const mustRead = at === 0 || label === "Past the fender" && text.startsWith("−");
        check(`${label}, after ${text}`, now, isRefused && !mustRead ? before : meant);
        before = now;
      }
    }
  }
});
