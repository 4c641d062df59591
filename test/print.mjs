#!/usr/bin/env node
// Lays job sheets out for A4, and checks that they can be read and don't waste ink.
import { withPage } from "./support/chromium.mjs";

// A4 inside Chromium's usual margins, in pixels.
const a4 = { width: 718, height: 1046 };

// Each figure that isn't on one line with its unit, whatever markup the two are in.
function splitFigures() {
  const letters = [];
  const walker = document.createTreeWalker(document.querySelector(".job-sheet"), NodeFilter.SHOW_TEXT);
  while (walker.nextNode()) {
    const node = walker.currentNode;
    for (let at = 0; at < node.length; at++) {
      const range = new Range();
      range.setStart(node, at);
      range.setEnd(node, at + 1);
      const box = range.getBoundingClientRect();
      if (box.width > 0 && node.data[at].trim()) letters.push({ letter: node.data[at], top: box.top });
    }
  }

  const figures = [...letters.map(it => it.letter).join("").matchAll(/[\d.,]+(mm|kg|km\/h|%)/g)];
  if (figures.length < 20) return [`only ${figures.length} figures were found`];
  return figures
    .filter(({ 0: text, index }) => Math.abs(letters[index].top - letters[index + text.length - 1].top) > 3)
    .map(([text]) => `${text} is split from its unit`);
}

// The share of a picture that's white, and the ink that it takes as a share of solid black.
async function inkIn(png) {
  const bitmap = await createImageBitmap(new Blob([Uint8Array.from(atob(png), c => c.charCodeAt(0))]));
  const context = new OffscreenCanvas(bitmap.width, bitmap.height).getContext("2d");
  context.drawImage(bitmap, 0, 0);
  const { data } = context.getImageData(0, 0, bitmap.width, bitmap.height);
  let white = 0, ink = 0;
  for (let at = 0; at < data.length; at += 4) {
    const darkness = 1 - (data[at] + data[at + 1] + data[at + 2]) / 765;
    ink += darkness;
    if (darkness === 0) white++;
  }
  return { white: white / (data.length / 4), ink: ink / (data.length / 4) };
}

async function wastedInk(page) {
  const boxes = await page.run(() =>
    [...document.querySelectorAll(".job-sheet .section")].map(it => it.getBoundingClientRect().toJSON()));
  const faults = boxes.length === 2 ? [] : [`there are ${boxes.length} drawings`];
  for (const { x, y, width, height } of boxes) {
    const { data } = await page.send("Page.captureScreenshot", { clip: { x, y, width, height, scale: 1 } });
    const { white, ink } = await page.run(inkIn, data);
    if (white < 0.7 || ink > 0.12) {
      faults.push(`a drawing is ${Math.round(white * 100)}% white, and ${Math.round(ink * 100)}% ink`);
    }
  }
  return faults;
}

await withPage(process.env.SITE, async page => {
  await page.send("Emulation.setDeviceMetricsOverride", { ...a4, deviceScaleFactor: 1, mobile: false });
  await page.open();
  await page.run(() => document.querySelector(".offers .actions > :last-child").click());
  await page.send("Emulation.setEmulatedMedia", { media: "print" });
  for (const fault of [...await page.run(splitFigures), ...await wastedInk(page)]) {
    console.error(`The Nagare's cheapest set: ${fault}`);
    process.exitCode = 1;
  }
});
