#!/usr/bin/env node
// Whatever canvases a screen has, each comes back as it was when the browser wipes it. A wipe is
// done here as the HTML standard describes it. slow/graphics_reset.mjs causes a real one.
import { withPage } from "./support/chromium.mjs";
import { expectPicture, lookOnceStill } from "./support/pictures.mjs";

async function expectEachToComeBack(page, screen) {
  const before = await lookOnceStill(page);
  for (const layer of before.keys()) {
    await page.run((number) => {
      const canvas = document.querySelectorAll("canvas")[number];
      canvas.dispatchEvent(new Event("contextlost", { cancelable: true }));
      canvas.getContext("2d").reset();
      canvas.dispatchEvent(new Event("contextrestored"));
    }, layer);

    await page.frames(5);
    await expectPicture(page, before, `${screen}, after canvas ${layer} was wiped`);
  }
}

await withPage(["--disable-gpu"], async (page) => {
  // The invitation to grab the sofa keeps moving until the first press.
  await page.mouse("mousePressed", 1200, 100);
  await page.mouse("mouseReleased", 1200, 100);

  const tabs = await page.run(() => [...document.querySelectorAll("[role=tab]")].map((it) => it.innerText.trim()));
  for (const screen of [...tabs, "Try it"]) {
    await page.click(screen);
    await expectEachToComeBack(page, screen);
  }
});
