#!/usr/bin/env node
// Restarts Chromium's graphics process, as a driver's reset would, and looks at what comes back.
// It takes over a minute. Run `stet build`, and then this with SITE=site/tmp/site.
import assert from "node:assert/strict";
import { withPage } from "../test/support/chromium.mjs";
import { expectPicture, look, lookOnceStill } from "../test/support/pictures.mjs";

// Only a canvas that's on the GPU is lost, so this gives Chromium one that's made of software.
const flags = [
  "--use-angle=swiftshader",
  "--enable-unsafe-swiftshader",
  "--ignore-gpu-blocklist",
  "--enable-gpu-rasterization",
  "--disable-gpu-process-crash-limit",
];

async function restartGraphics(page) {
  await page.run(() => {
    window.lost = new Set(document.querySelectorAll("canvas"));
    for (const canvas of lost) canvas.addEventListener("contextrestored", () => lost.delete(canvas));
  });

  await page.sendToBrowser("Browser.crashGpuProcess");
  await page.until(() => lost.size === 0);
  await page.frames(5);
}

const isEnabled = (page, label) =>
  page.run(
    (words) => [...document.querySelectorAll("button")].some((it) => it.innerText.trim() === words && !it.disabled),
    label,
  );

const textOf = (page, selector) => page.run((it) => document.querySelector(it).innerText, selector);

async function drag(page, from, to) {
  await page.mouse("mousePressed", ...from);
  await page.mouse("mouseMoved", ...to);
  await page.mouse("mouseReleased", ...to);
  await page.frames(3);
}

// How far down the room the top of what moves is. A row of the copy is 500 numbers and 12 units.
const topOfSofa = async (page) => Math.floor((await look(page))[1].findIndex((it) => it > 0) / 500) * 12;

async function lockedSofaComesBack(page) {
  await page.mouse("mousePressed", 320, 660);
  await page.mouse("mouseMoved", 320, 400);
  await page.frames(60);
  await page.click("Pump out the air");
  await page.shows("Locked rigid");
  await page.mouse("mouseReleased", 320, 400);
  await page.mouse("mouseMoved", 1300, 700);

  // A locked sofa rocks, and just two looks may catch it in the same place.
  const before = await lookOnceStill(page, [15, 4, 7]);
  for (const time of ["first", "second"]) {
    await restartGraphics(page);
    await expectPicture(page, before, `Doorway, after the ${time} reset`);
    assert.equal(await textOf(page, ".pump strong"), "Locked rigid");
    assert.ok(await isEnabled(page, "Take back"));
  }

  await page.mouse("mousePressed", 320, 740);
  await page.mouse("mouseMoved", 320, 100);
  await page.frames(90);
  await page.mouse("mouseReleased", 320, 100);
  await page.mouse("mouseMoved", 1300, 700);
  await page.frames(2);
  assert.ok((await topOfSofa(page)) < 200, "a press on the sofa's picture lifts it");
}

async function buildComesBack(page) {
  await page.click("My hall");
  await page.click("Rug");
  await drag(page, [1, 1], [1499, 800]);
  await page.click("Cat");
  await drag(page, [300, 420], [300, 420]);
  await page.click("Try it");
  await page.shows("Job done!");
  await page.click("Build");

  const [before, best] = [await look(page), await textOf(page, ".best")];
  await restartGraphics(page);
  await expectPicture(page, before, "Build");
  assert.match(best, /^Best time/);
  assert.equal(await textOf(page, ".best"), best);
  assert.ok(await isEnabled(page, "Undo"));
}

await withPage(flags, async (page) => {
  await lockedSofaComesBack(page);
  await buildComesBack(page);
});
