// Looks at what the page's canvases show.
import assert from "node:assert/strict";

// A small copy of each canvas. Reading a canvas itself would take it off the GPU.
export const look = (page) =>
  page.run(() =>
    [...document.querySelectorAll("canvas")].map((canvas) => {
      const pen = new OffscreenCanvas(125, 70).getContext("2d", { willReadFrequently: true });
      pen.drawImage(canvas, 0, 0, 125, 70);
      return [...pen.getImageData(0, 0, 125, 70).data];
    }),
  );

// The share of what was drawn that has changed, on the canvas where that's greatest.
function change(before, after) {
  const shares = before.map((was, layer) => {
    const changed = was.filter((it, i) => Math.abs(it - after[layer][i]) > 24);
    return changed.length / was.filter((it) => it > 0).length;
  });

  return Math.max(...shares);
}

// The picture is still once it's the same after each of these gaps, which are in frames.
export async function lookOnceStill(page, gaps = [15]) {
  for (let tries = 0; tries < 100; tries++) {
    if (await staysSame(page, gaps)) return look(page);
  }

  assert.fail("the picture never came to rest");
}

async function staysSame(page, gaps) {
  const before = await look(page);
  for (const gap of gaps) {
    await page.frames(gap);
    const isSame = change(before, await look(page)) < 0.002;
    if (!isSame) return false;
  }

  return true;
}

// A fiftieth may differ, since a few beads may creep.
export async function expectPicture(page, before, where) {
  const share = change(before, await look(page));
  assert.ok(share < 0.02, `${where}: a canvas differs by ${Math.round(share * 100)}% of what it had`);
}
