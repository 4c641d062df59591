#!/usr/bin/env node
// Checks that the gray page reaches the bottom of the window on every screen, and not the paper.
import { withPage } from "./support/chromium.mjs";
import { stockWithJobs } from "./support/jobs.mjs";

const [width, height] = [1280, 900];

const cases = [
  { media: "screen", scheme: "light", expected: "243,245,249" },
  { media: "screen", scheme: "dark", expected: "10,15,24" },
  { media: "print", scheme: "light", expected: "255,255,255" },
];

// Each color that's in a picture.
async function colorsIn(png) {
  const bitmap = await createImageBitmap(new Blob([Uint8Array.from(atob(png), c => c.charCodeAt(0))]));
  const context = new OffscreenCanvas(bitmap.width, bitmap.height).getContext("2d");
  context.drawImage(bitmap, 0, 0);
  const { data } = context.getImageData(0, 0, bitmap.width, bitmap.height);
  const colors = new Set();
  for (let at = 0; at < data.length; at += 4) colors.add(data.subarray(at, at + 3).join());
  return [...colors];
}

await withPage(process.env.SITE, async page => {
  await page.send("Emulation.setDeviceMetricsOverride", { width, height, deviceScaleFactor: 1, mobile: false });
  await page.open();

  // With one job and one line of each part, the book and the shelves are far shorter than the window.
  await page.run(text => localStorage.setItem("stock", text), JSON.stringify(stockWithJobs(["released"])));
  await page.open();

  for (const [at, screen] of ["Finder", "Wheel stock", "Tire stock", "Jobs"].entries()) {
    await page.run(at => document.querySelectorAll(`[role="tab"]`)[at].click(), at);
    for (const { media, scheme, expected } of cases) {
      await page.send("Emulation.setEmulatedMedia", {
        media,
        features: [{ name: "prefers-color-scheme", value: scheme }],
      });

      // This is the left margin, from below the masthead to the bottom of the window.
      const clip = { x: 0, y: 150, width: 4, height: height - 150, scale: 1 };
      const { data } = await page.send("Page.captureScreenshot", { clip });
      const colors = (await page.run(colorsIn, data)).join(" and ");
      if (colors !== expected) {
        console.error(`${screen}, ${scheme}, ${media}: the page is ${colors}, and not ${expected}`);
        process.exitCode = 1;
      }
    }
  }
});
