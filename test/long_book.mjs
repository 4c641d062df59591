#!/usr/bin/env node
// Works with a book of 2,000 jobs, which has to fit in the browser's storage and stay quick.
import { check, fail } from "./support/check.mjs";
import { withPage } from "./support/chromium.mjs";
import { fitted, stockWithJobs } from "./support/jobs.mjs";
import { personAt } from "./support/person.mjs";

// In milliseconds. It's several times what a step takes, so that a busy machine passes.
const timeLimit = 3000;

await withPage(process.env.SITE, async page => {
  const person = personAt(page);

  async function step(title, act, selector, expected) {
    const start = performance.now();
    await act();
    const [shown] = await person.texts(selector);
    const took = Math.round(performance.now() - start);
    console.log(`${title}: ${took} ms`);
    check(title, shown, expected);
    if (took > timeLimit) fail(title, `it took ${took} ms`);
  }

  const states = Array.from({ length: 2000 }, (_, at) => at % 2 ? "held" : fitted);
  await page.open();
  await person.startAfresh({ stock: stockWithJobs(states) });

  const [number, state] = [".jobs td > b", ".jobs td .badge"];
  const [firstSheet] = await person.labels(".finalist-card footer button");
  await person.click(firstSheet);
  await person.write("Plate", "AB 12");
  await step("hold", () => person.pressInPage("Hold this set"), ".job-sheet", undefined);
  await step("list", () => person.pressInPage("Jobs"), number, "2001");
  await step("wide search", () => person.write("Search by plate", "w"), number, "2000");
  await step("narrow search", () => person.write("Search by plate", "w1234"), number, "1234");
  await step("open", () => person.pressInPage("Open job 1234"), ".heading dd", "1234");
  await step("fit", () => person.pressInPage("Fit this set"), state, "Fitted");
  await step("undo", () => person.pressInPage("Undo"), state, "Held");
  await person.click("Release this set");
  await step("release", () => person.pressInPage("Release"), state, "Released");
  await step("hold again", () => person.pressInPage("Hold again, job 1234"), state, "Held");
});
