#!/usr/bin/env node
// Works with a book of 2,000 jobs, which has to fit in the browser's storage and stay quick.
import { withPage } from "./support/chromium.mjs";
import { fitted, stockWithJobs } from "./support/jobs.mjs";

// In milliseconds. It's several times what a step takes, so that a busy machine passes.
const timeLimit = 3000;

await withPage(process.env.SITE, async page => {
  const click = label => page.run(label => [...document.querySelectorAll("button")]
    .find(it => (it.ariaLabel ?? it.textContent).startsWith(label)).click(), label);
  const type = (selector, text) => page.run((selector, text) => {
    const field = document.querySelector(selector);
    field.value = text;
    field.dispatchEvent(new Event("input", { bubbles: true }));
  }, selector, text);

  async function step(title, act, selector, expected) {
    const start = performance.now();
    await act();
    const shown = await page.run(selector => document.querySelector(selector)?.textContent, selector);
    const took = Math.round(performance.now() - start);
    console.log(`${title}: ${took} ms`);
    if (shown !== expected) throw new Error(`${title}: it shows "${shown}", and not "${expected}"`);
    if (took > timeLimit) throw new Error(`${title}: it took ${took} ms`);
  }

  const states = Array.from({ length: 2000 }, (_, at) => at % 2 ? "held" : fitted);
  await page.open();
  await page.run(text => localStorage.setItem("stock", text), JSON.stringify(stockWithJobs(states)));
  await page.open();

  const [number, state] = [".jobs td > b", ".jobs td .badge"];
  await click("Job sheet for");
  await type(".job-sheet input", "AB 12");
  await step("hold", () => click("Hold this set"), ".job-sheet", undefined);
  await step("list", () => click("Jobs"), number, "2001");
  await step("wide search", () => type(".jobs input", "w"), number, "2000");
  await step("narrow search", () => type(".jobs input", "w1234"), number, "1234");
  await step("open", () => click("Open job 1234"), ".heading dd", "1234");
  await step("fit", () => click("Fit this set"), state, "Fitted");
  await step("undo", () => click("Undo"), state, "Held");
  await click("Release this set");
  await step("release", () => page.run(() => document.querySelector("dialog .danger").click()), state, "Released");
  await step("hold again", () => click("Hold again"), state, "Held");
});
