#!/usr/bin/env node
// Lays job sheets out for A4, and checks that they can be read and don't waste ink.
import { fail } from "./support/check.mjs";
import { withPage } from "./support/chromium.mjs";
import { fitted, stockWithJobs } from "./support/jobs.mjs";
import { personAt } from "./support/person.mjs";
import { colorsIn } from "./support/pictures.mjs";

// A4 inside Chromium's usual margins, in pixels.
const a4 = { width: 718, height: 1046 };

// This goes by where each letter lands, so it doesn't depend on the markup that a figure is in.
function misplacedText() {
  const sheet = document.querySelector(".job-sheet");
  const [letters, faults] = [[], new Set()];
  const walker = document.createTreeWalker(sheet, NodeFilter.SHOW_TEXT);
  while (walker.nextNode()) {
    const node = walker.currentNode;
    for (let at = 0; at < node.length; at++) {
      const range = new Range();
      range.setStart(node, at);
      range.setEnd(node, at + 1);
      const box = range.getBoundingClientRect();
      if (box.width > 0 && node.data[at].trim()) letters.push({ letter: node.data[at], node, box });
    }
  }

  const figures = [...letters.map(it => it.letter).join("").matchAll(/\d(mm|kg|km\/h|%)/g)];
  if (figures.length < 20) faults.add(`only ${figures.length} figures were found`);
  for (const { 0: figure, index } of figures) {
    const [digit, unit] = [letters[index], letters[index + figure.length - 1]];
    if (Math.abs(digit.box.top - unit.box.top) > 3) faults.add(`"${digit.node.data}" is split from its unit`);
  }

  // A letter's box is taller than its ink, so boxes may overlap a little from top to bottom.
  const overlap = (a, b) => Math.min(a.right, b.right) - Math.max(a.left, b.left) > 1
    && Math.min(a.bottom, b.bottom) - Math.max(a.top, b.top) > 4;
  const boxesOf = selector => [...sheet.querySelectorAll(selector)].map(it => it.getBoundingClientRect());
  const shapes = boxesOf(".fitted, .strut, .coil");
  for (const { node, box } of letters) {
    const place = node.parentElement.closest(".halves > *, .bill, .job-sheet").getBoundingClientRect();
    if (box.left < place.left - 1 || box.right > place.right + 1
      || box.top < place.top - 1 || box.bottom > place.bottom + 1) {
      faults.add(`"${node.data}" spills out of its place`);
    }
    if (shapes.some(shape => overlap(box, shape))
      || letters.some(other => other.node !== node && overlap(box, other.box))) {
      faults.add(`"${node.data}" covers something`);
    }
  }

  if (boxesOf(".halves > *").some(box => box.right > innerWidth)) faults.add("it's too wide");
  return [...faults];
}

// Without color, only their dashes tell the lines apart, and the caption has to say which is which.
function unclearLines() {
  const caption = document.querySelector(".job-sheet footer").innerText;
  const faults = /blue/.test(caption) ? ["the caption names a color"] : [];
  for (const [name, selector, pattern] of [
    ["new wheel", ".fitted .tire, .fitted .rim", "solid"],
    ["original", ".original.over, .original .rim", "dashed"],
    ["fender line", ".plumb", "dotted"],
  ]) {
    if (!caption.includes(`${name} is ${pattern}`)) faults.push(`no caption says that the ${name} is ${pattern}`);
    for (const line of document.querySelectorAll(`.job-sheet :is(${selector})`)) {
      const { stroke, strokeDasharray: dashes } = getComputedStyle(line);
      const drawn = dashes === "none" ? "solid" : parseFloat(dashes) > 3 ? "dashed" : "dotted";
      const isDark = stroke.match(/\d+/g)?.every(level => level < 100);
      if (drawn !== pattern || !isDark) faults.push(`the ${name} is ${drawn}, in ${stroke}`);
    }
  }
  return faults;
}

async function wastedInk(page) {
  const boxes = await page.run(() =>
    [...document.querySelectorAll(".job-sheet .section")].map(it => it.getBoundingClientRect().toJSON()));
  const faults = boxes.length === 2 ? [] : [`there are ${boxes.length} drawings`];
  for (const box of boxes) {
    // The ink is a share of what solid black would take.
    let white = 0, ink = 0;
    for (const { rgb: [red, green, blue], share } of await colorsIn(page, box)) {
      const darkness = 1 - (red + green + blue) / 765;
      ink += darkness * share;
      if (darkness === 0) white += share;
    }
    if (white < 0.7 || ink > 0.12) {
      faults.push(`a drawing is ${Math.round(white * 100)}% white, and ${Math.round(ink * 100)}% ink`);
    }
  }
  return faults;
}

async function extraPages(page) {
  const { data } = await page.send("Page.printToPDF", { paperWidth: 8.27, paperHeight: 11.69 });
  const count = atob(data).match(/\/Type \/Page\b/g).length;
  return count === 1 ? [] : [`it takes ${count} pages`];
}

// A thin tire leaves gaps of over 100 mm, and the other figures are as long as they can be too.
function longestStock() {
  const name = "W".repeat(40);
  const shelf = parts => ({
    lines: parts.map((part, at) => ({ id: at + 1, part: { name, ...part }, count: 4, price: 999_999 })),
    next_id: parts.length + 1,
  });
  return {
    wheels: shelf([17, 20].flatMap(diameter => [-10, 80].map(offset =>
      ({ diameter, width: 3.5, offset, bolts: "five_114", bore: 120, max_load: 1500 })))),
    tires: shelf([17, 20].map(rim_diameter =>
      ({ width: 125, aspect: 85, rim_diameter, load_index: 119, narrowest_rim: 3.5, widest_rim: 4 }))),
  };
}

const strictestLimits =
  { max_projection: -20, min_inner_clearance: 40, min_arch_clearance: 40, max_speed_change: 0, load_reserve: 50 };

const cars = ["Mame 660", "Tsubame", "Hayate GT", "Nagare", "Kujira", "Kamoshika"];
const cases = [
  { title: "usual limits", cars: ["Nagare"] },
  { title: "fender limit -2", cars, limits: { max_projection: -2 } },
  { title: "fender limit 10", cars, limits: { max_projection: 10 } },
  { title: "longest figures", cars: ["Nagare", "Kamoshika"], stock: longestStock() },
  { title: "dark mode, zoomed in", cars: ["Nagare"], scheme: "dark", isZoomed: true },
];

await withPage(process.env.SITE, async page => {
  const person = personAt(page);
  await person.resize(a4.width, a4.height);
  await page.open();

  // The ink and the pages are slower to check, and hardly differ from one set to the next.
  async function checkSheet(title, isThorough) {
    const faults = [...await page.run(misplacedText), ...await page.run(unclearLines)];
    if (isThorough) faults.push(...await wastedInk(page), ...await extraPages(page));
    for (const fault of new Set(faults)) fail(title, fault);
  }

  for (const { title, cars, limits, stock, scheme, isZoomed } of cases) {
    await person.startAfresh({ limits, stock });
    for (const car of cars) {
      await person.pressInPage(car);
      const sheets = await person.labels(".offers .actions > :last-child");
      if (sheets.length === 0) fail(`${car}, ${title}`, "there's no set to print");
      for (const [row, sheet] of sheets.entries()) {
        await person.showOn("screen", scheme);
        await person.pressInPage(sheet);
        if (isZoomed) await person.pressInPage("Zoom in");
        await person.showOn("print", scheme);
        await checkSheet(`${sheet}, on the ${car}, ${title}`, row === 0);
        await person.pressInPage("Close");
      }
    }
  }

  // A job's own sheet is longer. The Held one fails every limit that it can, and names them all.
  for (const number of [1, 2]) {
    await person.showOn("screen");
    await person.startAfresh({ stock: stockWithJobs(["held", fitted]), limits: strictestLimits });
    await person.clickEach(["Jobs", `Open job ${number}`]);
    await person.showOn("print");
    await checkSheet(`job ${number}`, true);
  }
});
