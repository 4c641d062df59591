#!/usr/bin/env node
// Clicks twice without moving in a sorted list, and checks that both clicks went to one row.
import { setTimeout as sleep } from "node:timers/promises";
import { check } from "./support/check.mjs";
import { withPage } from "./support/chromium.mjs";
import { personAt } from "./support/person.mjs";
import { iwaSet, steelSet } from "./support/sample.mjs";

await withPage(process.env.SITE, async page => {
  const person = personAt(page);
  await person.resize(1280, 900);
  await page.open();
  const counts = () => page.run(() =>
    [...document.querySelectorAll("input.count")].slice(0, 2).map(it => `${it.ariaLabel}: ${it.value}`));

  async function clickTwice(label) {
    const spot = await person.find(label);
    await person.clickAt(spot);
    await sleep(700);
    await person.clickAt(spot);
  }

  const [first, second] = ["Count of Takumi Mesh 17×7.0J +45", "Count of Takumi Mesh 16×5.0J +45"];
  await person.clickEach(["Mame 660", "Wheel stock", "In stock"]);
  check("the first rows", await counts(), [`${first}: 2`, `${second}: 3`]);
  await clickTwice(`Step up: ${first}`);
  check("the first rows after two steps", await counts(), [`${first}: 4`, `${second}: 3`]);
  await person.clickEach(["In stock", "In stock", "In stock"]);
  check("the first row, sorted afresh", (await counts())[0], `${second}: 3`);
  await person.click("Finder");
  check("the Mame's sets", await person.texts(".offers h2"), ["11 sets fit the Mame 660"]);
  await person.click("Nagare");
  check("the Nagare's sets", await person.texts(".offers h2"), ["14 sets fit the Nagare"]);

  await person.startAfresh();
  for (const [set, plate] of [[iwaSet, "AB 12"], [steelSet, "CD 34"], [steelSet, "EF 56"]]) {
    await person.hold(set, plate);
    await page.open();
  }
  await person.click("Jobs");
  for (const number of [1, 2, 3]) await person.release(number);
  await person.clickEach(["State", "State"]);
  await clickTwice("Hold again, job 1");
  check("the jobs", (await person.saved("stock")).book.jobs.map(job => job.state), ["held", "released", "released"]);

  // A row's words and buttons change with it, and that mustn't push the others about.
  const places = () => page.run(() => [...document.querySelectorAll("tbody :is(tr, .count)")]
    .map(it => it.getBoundingClientRect()).map(({ x, y }) => `${Math.round(x)},${Math.round(y + scrollY)}`));
  const stock = await person.saved("stock");
  for (const width of [360, 390, 800, 1024, 1280]) {
    await person.resize(width, 900);
    await person.startAfresh({ stock });
    await person.click("Jobs");
    const jobs = await places();
    await person.click("Hold again, job 3");
    check(`the jobs' places at ${width}`, await places(), jobs);

    await person.click("Wheel stock");
    await person.write("Search", "sakura 114.3");
    const lines = await places();
    for (const count of ["3", "4"]) {
      await person.enter("Count of Sakura Ten 16×6.5J +48", count);
      check(`the lines' places at ${width}, with ${count}`, await places(), lines);
    }
  }
});
