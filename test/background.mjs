#!/usr/bin/env node
// Checks that the gray page reaches the bottom of the window on every screen, and not the paper.
import { check } from "./support/check.mjs";
import { withPage } from "./support/chromium.mjs";
import { stockWithJobs } from "./support/jobs.mjs";
import { personAt } from "./support/person.mjs";
import { colorsIn } from "./support/pictures.mjs";

const [width, height] = [1280, 900];

const cases = [
  { media: "screen", scheme: "light", expected: [243, 245, 249] },
  { media: "screen", scheme: "dark", expected: [10, 15, 24] },
  { media: "print", scheme: "light", expected: [255, 255, 255] },
];

// From below the masthead to the bottom of the window.
const leftMargin = { x: 0, y: 150, width: 4, height: height - 150 };

await withPage(process.env.SITE, async page => {
  const person = personAt(page);
  await person.resize(width, height);
  await page.open();

  // With one job and one line of each part, the book and the shelves are far shorter than the window.
  await person.startAfresh({ stock: stockWithJobs(["released"]) });

  for (const screen of ["Finder", "Wheel stock", "Tire stock", "Jobs"]) {
    await person.pressInPage(screen);
    for (const { media, scheme, expected } of cases) {
      await person.showOn(media, scheme);
      const colors = await colorsIn(page, leftMargin);
      check(`the margin's colors under ${screen}, ${scheme}, ${media}`, colors.map(it => it.rgb), [expected]);
    }
  }
});
