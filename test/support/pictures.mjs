// This runs in the page, since Node can't decode a PNG.
async function countColors(png) {
  const bitmap = await createImageBitmap(new Blob([Uint8Array.from(atob(png), c => c.charCodeAt(0))]));
  const context = new OffscreenCanvas(bitmap.width, bitmap.height).getContext("2d");
  context.drawImage(bitmap, 0, 0);
  const { data } = context.getImageData(0, 0, bitmap.width, bitmap.height);
  const counts = new Map();
  for (let at = 0; at < data.length; at += 4) {
    const color = data[at] << 16 | data[at + 1] << 8 | data[at + 2];
    counts.set(color, (counts.get(color) ?? 0) + 1);
  }
  return [...counts];
}

// Each color in a box of the page, as red, green and blue, with the share of the box that it covers.
export async function colorsIn(page, { x, y, width, height }) {
  const { data } = await page.send("Page.captureScreenshot", { clip: { x, y, width, height, scale: 1 } });
  const counts = await page.run(countColors, data);
  const pixels = counts.reduce((sum, [, count]) => sum + count, 0);
  return counts.map(([color, count]) => ({ rgb: [color >> 16, color >> 8 & 255, color & 255], share: count / pixels }));
}
