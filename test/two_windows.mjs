#!/usr/bin/env node
// Changes a long book from two windows at nearly the same moment. Each is its own process, and
// hears of the other's save only some time after it's made.
import { setTimeout as sleep } from "node:timers/promises";
import { check } from "./support/check.mjs";
import { withPage } from "./support/chromium.mjs";
import { personAt } from "./support/person.mjs";
import { iwaSet, iwaWheel, lineOf } from "./support/sample.mjs";

await withPage(process.env.SITE, async (page, newWindow) => {
  const otherPage = await newWindow();
  const [first, second] = [page, otherPage].map(personAt);
  for (const it of [first, second]) await it.resize(1280, 900);
  for (const it of [page, otherPage]) await it.open();

  await first.hold(iwaSet, "AB 12");
  await first.click("Jobs");
  await first.release(1);
  const { wheels, tires, book: { jobs: [released] } } = await first.saved("stock");

  // Each of these gets ready for a change in the first window, and gives the step that makes it.
  // That's run in the page, since on a busy machine a mouse's press could come after the other's save.
  const changes = {
    async hold() {
      await first.click(`Job sheet for ${iwaSet}`);
      await first.write("Plate", "EF 56");
      return () => first.pressInPage("Hold this set");
    },
    async price() {
      await first.click("Wheel stock");
      await first.write(`Price of ${iwaWheel}`, "30000");
      return () => page.run(() => document.activeElement.blur());
    },
  };

  // The second window holds the last job again, `gap` milliseconds after the first one's change,
  // or else as soon as it hears that the first is saving.
  // For each window, this gives whether its change is saved, and whether it has said that it isn't.
  async function race(change, size, gap) {
    const jobs = Array.from({ length: size }, (_, at) => ({ ...released, number: at + 1 }));
    await first.startAfresh({ stock: { wheels, tires, book: { jobs } } });
    await otherPage.open();
    await second.click("Jobs");
    const makeChange = await changes[change]();

    // This goes by the button and not by its place, since the first window's new job pushes it down.
    const holdAgain = () => second.pressInPage(`Hold again, job ${size}`);
    const heard = () => otherPage.run(() => window.heard);
    await otherPage.run(() => { window.heard = new Promise(resolve => addEventListener("storage", () => resolve())); });
    await Promise.all([makeChange(), (gap === undefined ? heard() : sleep(gap)).then(holdAgain)]);

    // A window that had to wait saves in the first of these, and is heard in the second.
    for (const _ of [1, 2]) await Promise.all([page, otherPage].map(it => it.run(() => new Promise(done => setTimeout(done, 600)))));

    const said = await Promise.all([first, second].map(async it => (await it.texts("[data-kind=error]")).length > 0));
    await page.open();
    const stock = await first.saved("stock");
    const isHeld = number => stock.book.jobs[number - 1]?.state === "held";
    const isFirstKept = change === "hold" ? isHeld(size + 1) : lineOf(stock, iwaWheel).price === 30000;
    return { kept: [isFirstKept, isHeld(size)], said };
  }

  for (const [size, gap] of [[3500, 80], [2000, 50], [3500, 0], [3500, 5], [3500, 30], [3500, 120], [1, 0]]) {
    for (const change of ["hold", "price"]) {
      const { kept, said } = await race(change, size, gap);
      const title = `${change}, ${size} jobs, ${gap} ms`;
      check(`${title}: which windows said that their change isn't saved`, said, kept.map(it => !it));

      // There are five wheels, so only one of two holds can be kept.
      check(`${title}: whether enough was kept`, change === "hold" ? kept[0] !== kept[1] : kept.includes(true), true);
    }
  }

  // How soon it hears depends on the machine, but from then on it waits, and nothing is saved over.
  check("a price, in turn", await race("price", 3500), { kept: [true, true], said: [false, false] });
  check("a hold, in turn", await race("hold", 3500), { kept: [true, false], said: [false, true] });
});
