#!/usr/bin/env node
// Checks that a press that's meant for a job sheet doesn't land on a message, or on its Undo.
import { setTimeout as sleep } from "node:timers/promises";
import { check } from "./support/check.mjs";
import { withPage } from "./support/chromium.mjs";
import { personAt } from "./support/person.mjs";
import { iwaSet, iwaWheel, lineOf, midoriTire, steelSet, steelWheel } from "./support/sample.mjs";

// The sheet's buttons and fields that a message covers any of, wherever the sheet is scrolled to.
function coveredControls() {
  const sheet = document.querySelector(".job-sheet");
  const [covered, scrolled] = [new Set(), sheet.scrollTop];
  for (let top = 0; top < sheet.scrollHeight; top += 20) {
    sheet.scrollTop = top;
    for (const control of sheet.querySelectorAll(":is(button, input):not(.toasts *, #notices *)")) {
      const boxes = [control, sheet].map(it => it.getBoundingClientRect());
      for (const message of document.querySelectorAll(".toasts, #notices")) {
        const all = [...boxes, message.getBoundingClientRect()];
        const share = (from, to) => Math.max(...all.map(it => it[from])) < Math.min(...all.map(it => it[to]));
        if (share("left", "right") && share("top", "bottom")) covered.add(control.ariaLabel ?? (control.id || control.textContent));
      }
    }
  }
  sheet.scrollTop = scrolled;
  return [...covered];
}

// For each Undo, whether it can be pressed, and whether it's clear of this spot.
function undosBeside(spot) {
  return [...document.querySelectorAll(".toast button")].filter(it => it.textContent === "Undo").map(undo => {
    undo.scrollIntoView({ block: "nearest" });
    const { x, y, width, height } = undo.getBoundingClientRect();
    const [across, down] = [x + width / 2, y + height / 2];
    return document.elementFromPoint(across, down) === undo
      && (Math.abs(across - spot.x) > (width + spot.width) / 2 || Math.abs(down - spot.y) > (height + spot.height) / 2);
  });
}

await withPage(process.env.SITE, async page => {
  const person = personAt(page);
  await page.open();

  // Each job's state, and the counts of the Iwa wheel, the steel one and their tire.
  async function jobsAndCounts() {
    const stock = await person.saved("stock");
    const states = stock?.book.jobs.map(job => job.state.fitted ? "fitted" : job.state);
    return stock && [...states, ...[iwaWheel, steelWheel, midoriTire].map(part => lineOf(stock, part).count)];
  }

  for (const [width, height] of [[390, 844], [360, 740], [1280, 900], [1366, 768]]) {
    await person.resize(width, height);
    await person.startAfresh();
    await person.click(`Job sheet for ${steelSet}`);
    const spot = await person.find("Fit this set");
    await person.clickAt(spot);
    await sleep(550);
    await person.clickAt(spot);
    check(`a second press at ${width}`, await jobsAndCounts(), ["fitted", 5, 4, 8]);

    await person.startAfresh();
    for (const [set, plate] of [[iwaSet, "AB 12"], [steelSet, "CD 34"]]) {
      await person.hold(set, plate);
      await page.open();
    }
    await person.clickEach(["Jobs", "Open job 1", "Fit this set", "Close", "Open job 2", "Fit this set"]);
    check(`two fittings at ${width}`, await jobsAndCounts(), ["fitted", "fitted", 1, 4, 4]);
  }

  // Messages of each kind pile up here. Their timers are stopped, so that a slow machine sees them all.
  await page.send("Page.enable");
  await page.send("Page.addScriptToEvaluateOnNewDocument", {
    source: `{ const set = setTimeout; window.setTimeout = (run, ms, ...rest) => set(run, ms > 2000 ? 1e9 : ms, ...rest); }`,
  });

  for (const [width, height] of [[320, 568], [390, 844], [740, 360], [800, 1100], [1024, 768], [1100, 700], [1248, 600], [1366, 768]]) {
    await person.resize(width, height);
    await person.startAfresh();
    const isClear = async title => check(`${title}, at ${width}`, await page.run(coveredControls), []);

    async function fit(title, undos) {
      const spot = await person.find("Fit this set");
      await person.pressInPage("Fit this set");
      check(`each Undo after ${title}, at ${width}`, await page.run(undosBeside, spot), Array(undos).fill(true));
    }

    await person.pressInPage(`Job sheet for ${iwaSet}`);
    await person.write("Plate", "AB 12");
    await person.pressInPage("Hold this set");
    for (const undos of [1, 2]) {
      await person.pressInPage(`Job sheet for ${steelSet}`);
      await isClear(`covered by ${undos} messages`);
      await fit(`fitting ${undos}`, undos);
    }

    await person.enter("Past the fender", "-2");
    await person.enter("Budget for the set", "lots");
    for (const label of ["Jobs", "Open job 1"]) await person.pressInPage(label);
    check(`the notices at ${width}`, (await person.texts("#notices")).length, 1);
    await fit("a refusal", 2);
    await isClear("covered after a notice and a refusal");
    check(`the buttons are still in sight at ${width}`, await page.run(() => {
      const button = document.querySelector(".controls .primary");
      const { x, y, width, height } = button.getBoundingClientRect();
      return document.elementFromPoint(x + width / 2, y + height / 2) === button;
    }), true);
  }
});
