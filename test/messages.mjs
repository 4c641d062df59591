#!/usr/bin/env node
// Checks that a press that's meant for a job sheet doesn't land on a message, or on its Undo.
import { setTimeout as sleep } from "node:timers/promises";
import { withPage } from "./support/chromium.mjs";
import { check, iwaSet, personAt, steelSet } from "./support/person.mjs";

await withPage(process.env.SITE, async page => {
  const person = personAt(page);
  await page.open();
  const clickEach = async labels => { for (const label of labels) await person.click(label); };

  // Each job's state, and the counts of the Iwa wheel, the steel one and their tire.
  async function books() {
    const { book, wheels, tires } = await person.saved("stock") ?? {};
    const states = book?.jobs.map(job => job.state.fitted ? "fitted" : job.state);
    return book && [...states, ...[wheels.lines[15], wheels.lines[13], tires.lines[12]].map(it => it.count)];
  }

  for (const [width, height] of [[390, 844], [360, 740], [1280, 900], [1366, 768]]) {
    await person.resize(width, height);
    await person.startAfresh();
    await person.click(`Job sheet for ${steelSet}`);
    const spot = await person.find("Fit this set");
    await person.clickAt(spot);
    await sleep(550);
    await person.clickAt(spot);
    check(`a second press at ${width}`, await books(), ["fitted", 5, 4, 8]);

    await person.startAfresh();
    for (const [set, plate] of [[iwaSet, "AB 12"], [steelSet, "CD 34"]]) {
      await person.hold(set, plate);
      await page.open();
    }
    await clickEach(["Jobs", "Open job 1", "Fit this set", "Close", "Open job 2", "Fit this set"]);
    check(`two fittings at ${width}`, await books(), ["fitted", "fitted", 1, 4, 4]);
  }
});
