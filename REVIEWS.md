# Reviews

## 2027-01-09, at e7ee8c4

**Tried.** The built site in Chromium, with a mouse, held keys and emulated touch, on a desktop and
a phone: Take back, double clicks, links from a subfolder, two browser tabs, the browser's Back,
blocked storage, and memory over 150 restarts. On the engine, under the project's referee: its own
rough play at 12 times the seeds, and 280 new sessions of shaking, twirling, hammering and fast
zipping, in Free play and in halls of slots, pegs and a funnel. No bead leaked, no link overstretched
or crossed, and no tick was refused. Hollows lasted ten minutes. Sound and other browsers weren't
tried.

### Bugs

**1. A thing that rides on the sofa doesn't count if it also touches a side wall.**

- Input: open `#hall=adraaYAZZZZZZeobvaxx`, and touch nothing. That's the first hall, with its rug
  over the whole room and the cat at (120, 420).
- Right answer: "Cat" is met, and the job is done. She settles on top of the sofa's left end, with
  sofa under all of her and far above the floor. The page asks only that "Each heavy thing has to ride
  on the sofa", and neither it nor README.md says anything of walls.
- What it did: after 13 seconds "Cat" was the one item not met, with no hint of why, and the clock ran
  on. It's the same against a hall's own wall, in `#hall=acrcaqAZZZZZZeocbrcAqrrA`, where the sofa
  fills a pit. On the engine the bowling ball does it too.

**2. Keeping a hall that's just like mine can clear my best time.**

- Input: in the first hall, redraw the rug over the whole room, add a wall from (900, 300) to
  (990, 390), and Copy link. Remove the first wall, and draw it again from (630, 0) to (690, 690).
  "Try it" sets a best time of 1.5 s. Open the link, and press "Keep this hall".
- Right answer: the best time stays. Every piece is in the same place, and README.md says that
  "keeping a friend's hall that's just like yours" isn't a change.
- What it did: it read "No best time yet". Undo brings the time back, but only until a reload.

### For the owner to decide

Each of these was seen, and could be what you want.

- **"Keep this hall" can lose your own hall for good.** It doesn't ask, or say that it replaces
  anything. After a reload Undo is empty, and the old hall and its time are gone.
- **A double click on "Back to building" edits the hall.** The second click lands on the picture.
  With the Cat tool chosen, it put a cat at (870, 90) and cleared the best time that had just been
  set. Undo mends it.
- **A spill can't be taken back, and nor can the grab before it.** In Doorway, hoist the sofa, let go,
  and unzip it for a second. Take back is then disabled, and the page doesn't say why.
- **A stray click in the air is a grab,** so it replaces the room that Take back had kept.
- **A try can show another hall's best time.** Change the hall in a second browser tab, and set a time
  there. A try that's under way in the first tab keeps the old hall, but shows the new hall's time.
- **A link with one letter changed can open a different hall,** with no warning.
- **The sofa can hide all of "Sofa goes here",** as in Build with the rug from (0, 480) to (600, 780).
- **With the longest checklist, some buttons need scrolling.** Take back is out of sight at 844 by
  390, and the zipper's button is cut off at 1280 by 720. All of them fit at 390 by 800.

## 2027-01-09, a second look, at 6ddb799

**Tried.** What the review above didn't, on the released site in Chromium: each sound, by measuring
its level; 30 to 240 frames a second; a pen; dark mode, forced colors and small screens; odd
addresses; a frozen browser tab; a graphics reset; a lattice of 20 walls; and shortcuts to Arch and
Bridge, none of which counted. Six hundred random edits and Undos agreed with a separate model of
Build's rules, and each of their six halls came back whole from a link and a reload. On the engine,
160 heaps of heavy things were judged rightly, and 48 roughly used sofas were left alone, pumped and
then soft. Nobody has listened to the sound yet, or tried another browser or a real touch screen.

### Bugs

**3. After the browser resets its graphics, the house is gone and the sofa is drawn in the wrong
place.**

- Input: open Doorway in a Chromium whose canvases use the GPU, and restart its GPU process, as a
  driver's reset would. This was done with the DevTools command `Browser.crashGpuProcess`, and the
  flags `--use-angle=swiftshader --enable-unsafe-swiftshader --ignore-gpu-blocklist
  --enable-gpu-rasterization`.
- Right answer: the same picture as before. The browser gives both canvases back, and the game is
  still running.
- What it did: the walls, the floor and the rug stayed blank. The sofa was drawn at four fifths of its
  size, up and to the left of where it is, so pressing on its picture at (250, 560) made a fist in the
  air. It was still so after 20 seconds. Restart mends it, but discards the sofa's shape. In Build,
  the hall's walls vanish too.

**4. A thing that rides on the sofa doesn't count if a few spilled beads lie between them.**

- Input: open `#hall=asraaYAZZZZZZUya`, and wait two seconds. Unzip for one second, zip up, and let
  the beads settle. Press a hollow with a fist, from (740, 450) to (740, 690). Grab the spilled beads
  at (1075, 765), and carry them over the sofa into the hollow. Set the cat down in it.
- Right answer: "Cat" is met, and the job is done. She sits in the middle of the sofa, which bears all
  of her weight, and 462 beads are inside.
- What it did: after 20 seconds "Cat" was the one item not met, with no hint of why. Unlike in bug 1,
  there's no wall near her.

**5. A locked sofa that has lost some beads can go on rustling while it lies still.**

- Input: in Cargo, unzip, drag the sofa's left end from (540, 720) to (750, 30), and hold it there for
  two to four seconds. Zip up, let go, pump, and touch nothing. It happened in three of seven such
  tries, with 192, 207 and 226 beads inside.
- Right answer: silence, once the pump has stopped. The project's own test says that "a sofa that's
  lying still is silent, whether it's soft or locked".
- What it did: it still rustled two minutes later, at about a tenth of the pump's level, though nothing
  could be seen to move. Opening the valve stopped it. On the engine, half a minute after rough play,
  25 of 32 pumped sofas that had lost beads were still moving enough to sound, and so was 1 of 16 full
  ones. No soft one was.

### For the owner to decide

- **A wall that's drawn again in just the same place counts as a change.** In the first hall, with a
  best time set, draw from (630, 0) to (690, 690). The hall looks and plays as it did, but the time is
  cleared, and one of the 20 walls is used up. Remove then seems to do nothing at the first press.
- **With forced colors, as in a high contrast theme, Build doesn't mark the chosen tool.** All eight
  look alike.
- **The letter keys do nothing on a Russian layout.** The key that has P sends "з", and doesn't pump.
