#!/usr/bin/env node
// Enters numbers as they're pasted or typed in Japan, and reads back what was saved. A browser can
// change an entry before the page sees it, which a simulated one doesn't.
import { withPage } from "./support/chromium.mjs";
import { check, iwaSet, iwaWheel, personAt } from "./support/person.mjs";

await withPage(process.env.SITE, async page => {
  const person = personAt(page);
  await person.resize(1280, 900);
  await page.open();
  const setCount = async () => (await person.texts(".offers td > b")).length;
  const valueOf = label => page.run(label => document.querySelector(`[aria-label="${label}"]`).value, label);

  await person.hold(iwaSet, "AB 12");
  await person.enter("Past the fender", "−2");
  check("the limit after −2", (await person.saved("limits")).max_projection, -2);
  check("the sets after −2", await setCount(), 7);
  for (const label of ["Jobs", "Open job 1", "Fit this set"]) await person.click(label);
  check("job 1's sheet", await person.texts(".failures"),
    ["This set can't be fitted within the current limits. Too far out at the fender."]);
  check("job 1", (await person.saved("stock")).book.jobs[0].state, "held");

  for (const [label, text, shown, sets] of [
    ["Past the fender", "−5", "-5", 7],
    ["Past the fender", "ー５", "-5", 7],
    ["Past the fender", "－６", "-6", 7],
    ["Speedometer change", "０。５", "0.5", 7],
    ["Speedometer change", "0,5", "0.5", 7],
    ["Speedometer change", "０．７", "0.7", 7],
    ["Budget for the set", "150,000", "150000", 3],
  ]) {
    for (const how of ["pasted", "typed", "composed"]) {
      await person.startAfresh();
      await person.enter(label, text, how);
      await page.open();
      check(`${label}, with ${text} ${how}`, [await valueOf(label), await setCount()], [shown, sets]);
    }
  }

  for (const [text, count, messages] of [["−4", "5", 1], ["1,2", "5", 1], ["4。0", "4", 0]]) {
    await person.startAfresh();
    await person.click("Wheel stock");
    await person.enter(`Count of ${iwaWheel}`, text);
    check(`the count and the messages after ${text}`,
      [await valueOf(`Count of ${iwaWheel}`), (await person.messages()).length], [count, messages]);
  }
});
