# Reviews

## 2027-01-09, at e7ee8c4

**Tried.** The built site in Chromium, with a mouse, held keys and emulated touch, on a desktop and
a phone: Take back, double clicks, links from a subfolder, two browser tabs, the browser's Back,
blocked storage, and memory over 150 restarts. On the engine, under the project's referee: its own
rough play at 12 times the seeds, and 280 new sessions of shaking, twirling, hammering and fast
zipping, in Free play and in halls of slots, pegs and a funnel. No bead leaked, no link overstretched
or crossed, and no tick was refused. Hollows lasted ten minutes. Sound and other browsers weren't
tried.

### Bugs

**1. A thing that rides on the sofa doesn't count if it also touches a side wall.**

- Input: open `#hall=adraaYAZZZZZZeobvaxx`, and touch nothing. That's the first hall, with its rug
  over the whole room and the cat at (120, 420).
- Right answer: "Cat" is met, and the job is done. She settles on top of the sofa's left end, with
  sofa under all of her and far above the floor. The page asks only that "Each heavy thing has to ride
  on the sofa", and neither it nor README.md says anything of walls.
- What it did: after 13 seconds "Cat" was the one item not met, with no hint of why, and the clock ran
  on. It's the same against a hall's own wall, in `#hall=acrcaqAZZZZZZeocbrcAqrrA`, where the sofa
  fills a pit. On the engine the bowling ball does it too.

**2. Keeping a hall that's just like mine can clear my best time.**

- Input: in the first hall, redraw the rug over the whole room, add a wall from (900, 300) to
  (990, 390), and Copy link. Remove the first wall, and draw it again from (630, 0) to (690, 690).
  "Try it" sets a best time of 1.5 s. Open the link, and press "Keep this hall".
- Right answer: the best time stays. Every piece is in the same place, and README.md says that
  "keeping a friend's hall that's just like yours" isn't a change.
- What it did: it read "No best time yet". Undo brings the time back, but only until a reload.

### For the owner to decide

Each of these was seen, and could be what you want.

- **"Keep this hall" can lose your own hall for good.** It doesn't ask, or say that it replaces
  anything. After a reload Undo is empty, and the old hall and its time are gone.
- **A double click on "Back to building" edits the hall.** The second click lands on the picture.
  With the Cat tool chosen, it put a cat at (870, 90) and cleared the best time that had just been
  set. Undo mends it.
- **A spill can't be taken back, and nor can the grab before it.** In Doorway, hoist the sofa, let go,
  and unzip it for a second. Take back is then disabled, and the page doesn't say why.
- **A stray click in the air is a grab,** so it replaces the room that Take back had kept.
- **A try can show another hall's best time.** Change the hall in a second browser tab, and set a time
  there. A try that's under way in the first tab keeps the old hall, but shows the new hall's time.
- **A link with one letter changed can open a different hall,** with no warning.
- **The sofa can hide all of "Sofa goes here",** as in Build with the rug from (0, 480) to (600, 780).
- **With the longest checklist, some buttons need scrolling.** Take back is out of sight at 844 by
  390, and the zipper's button is cut off at 1280 by 720. All of them fit at 390 by 800.
