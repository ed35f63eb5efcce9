# Reviews

## 2027-01-09, of commit 726fcbf
Places are in pixels, in a window of 800 by 520. Each case below was seen on the page, in Chromium. Shares of a tray were counted from its cells, taking a tint below 40 to look purple.

### Bug: a secret is found, named and celebrated while none of its picture shows
**Input.** Choose "Make a hunt", and draw a tree on the ground, as one secret named "tree":
- the ground, right across the tray from (40, 380) to (760, 380);
- a trunk from (400, 380) up to (400, 190);
- a round crown of radius 52 about (400, 140), which touches the top wall.

Choose "Hide them". Drip lemon juice below the ground only, at y = 408 and x = 75, 125, … 725.

**The right answer** is 0 of 1, with no name. README.md says that a name shows once its secret stands out, and the hunts' ticket says "when it stands out plainly", and that a secret may touch a wall. The help asks for "color nearly all the way round its outside". The tree is inside no closed shape, and no color has come near its crown.

**What it did.** It said 1 of 1, showed "tree", and celebrated "All found, with 13 drops and 0 lumps". The tray showed one pink stripe along the bottom, and was plain purple above that, with no tree to be seen.

A house between a line of sky (y = 120) and a line of ground (y = 385), each right across the tray, goes the same way. Drip along y = 100 and y = 404, and "house" is found with just two pink stripes showing. README.md's "a secret's outside is the jelly that reaches the most walls" allows both, but can't be squared with its rule that a secret has to stand out.

### For the owner to decide
README.md gives each of these as a rule, but each could mislead or upset a child.

1. **Jelly that looks plain purple can read "Sour" or "Soapy", well clear of any color, and it stays so.** Open `/#APEZCGAAABxCIBd__NJcAHG`, drip lemon juice once at (400, 252), and wait a minute. The tester reads "Sour" at (491, 150), which is over 30 pixels from any pink. About three tenths of the cells that such a drop makes "Sour" look purple. So does a tenth of a whole garden that's been left alone, from the third minute on. The ticket says that plain purple reads "Neither".
2. **A hunt's secret can read "Neither" though pink has visibly reached it.** On that same tray, the secret is a dot at (311, 238), which bites a round purple notch out of the pink. It reads "Neither", with "Sour" on both sides. The pink against it is easy to see, but is weaker than what README.md calls plain color. The help says that the tester senses a secret once color has reached it.
3. **The tester traces a garden's hidden drawings, at no cost to the score.** On a fresh garden, press 6 and move along y = 340. It reads "Buffer, empty" on each hidden line, with no drop added. Only hunts hide their secrets from it.
4. **Undo can lose a name.** Draw a secret, choose "Next secret", type "dragon", and press Undo. The first secret's stroke goes, and so does "dragon", with no way back.

### Tried, and found right
- 1,500 fresh gardens and seas, in many shapes, each gave away just one drawing. In 60 that were left for 90 seconds, color never got even halfway round another.
- The ticket's case 3, on ten different jellies: "Sour" within 12 seconds, and "Soapy" within 28.
- Proved rules, on the page: 25 drops of each kind in opposite corners counted 25.0, 25.0 and 0.0. Dragging the tester changed no figure, and 18 lumps left the newest 16.
- Two tabs of different shapes on one hunt, one of them hidden. Markup and a right-to-left mark in a name. Full storage, which gets a warning.
- The tester with Escape, the help, a resize, and phones held both ways. Shortcuts inside the help and the menu. The controls at 24 widths from 280 to 1,500. 120 random steps.

Not tried: a real GPU, a real phone, or typing a name through an input method.

## 2027-01-09, second review, of commit 34d31be
The code is as it was, so the bug and the four questions above still stand. Places are again in pixels, in a window of 800 by 520. Each case was seen on the page in Chromium, whose touch screen and pen were emulated.

### Bug 1: a thin secret is found and named, though it never shows in purple
**Input.** Choose "Make a hunt", and draw a line from (250, 200) to (550, 200). Choose "Next secret", name it "worm", and draw from (300, 222) to (500, 222), along the edge of the shading. It shows as a thin, clear line. Choose "Hide them", and drip lemon juice at y = 226 and x = 300, 325, … 500.

**The right answer** is a purple line in the pink, or else no find. The help says that a secret is found "once it stands out in purple", and the hunts' ticket says "when it stands out plainly". The maker saw the line, and was allowed to hide it.

**What it did.** It said 1 of 2 and showed "worm". The line was pink like the jelly round it, apart from a few faint flecks.

A dot in a ring of radius 28 goes the same way. Open `/#AuEZCGD9CxxC3BibNGEEKJCHHVWWjjsmluuwpaa__xCsBi__BrhNME`, and drip once at (400, 250). It says 1 of 2, with no purple pixel within ten of the dot, in either liquid, after 2 seconds or 30. Unlike the first review's bug, color has gone right round these secrets.

### Bug 2: one tap draws a line across the saved hunt
**Input.** On a touch screen, choose "Make a hunt", and draw with a finger from (150, 150) to (250, 150). Rest a finger on the cloth at (785, 300), press "Hide them" with a pen, and lift the finger. Choose "Make a hunt" again, and tap once at (150, 350).

**The right answer** is a dot, which takes the gauge from 1,481 to 1,476. The finger had lifted, on another tray.

**What it did.** It drew a line of 600 pixels, from the right wall to the tap, and the gauge fell to 1,394. In a page test, use `finger_down` and `finger_move` for the first stroke, and `click("Hide them")` before `finger_up`.

### Bug 3: on some tablets, the help button is mostly off the screen
**Input.** Open the page on a touch screen of 1333 by 800, or 1340 by 800. In a page test, call `add_touch_screen` first, since it fits with a mouse.

**The right answer** is every control on the screen, which app.tests asks for "in any window". A tablet has no `?` key to open the help with.

**What it did.** The button ran from x = 1315 to 1359, so at 1333 only 18 of its 44 pixels showed, and the page doesn't scroll. It's cut at widths from 1331 to 1358.

### For the owner to decide
1. **A hand that rests on the tablecloth stops all play.** Hold a thumb at (12, 260), beside the tray, and tap the jelly three times with another finger. Nothing drips. With a palm resting beside the tray, a pen draws nothing in a hunt. A test shows that ignoring a second finger is meant, but README.md and the help don't say so, and a child may well hold a tablet that way.
2. **Below the tickets' 320 pixels, the buttons fall to a third row.** At 280 or 300 by 653, the last 12 pixels of that row are below the window.

### Tried, and found right
- Names typed through an input method, also where the spelling runs past 20 letters before it's turned into characters.
- The child finished each of 30 hunts in under four minutes, by the world's steps alone. They had frames, mazes, nested rings, specks and random scrawls.
- Leaving the site and coming Back to a hunt, to plain jelly, and to work that another tab had added to meanwhile. Addresses with a query, or with index.html.
- Strokes that run over the heading or the tools and come back. Closing the menu by a click on the jelly, which draws nothing. Shortcuts after "Hide them", and from the number pad.
- A hunt that used the whole gauge, and 1,079 drops on it, at about 60 frames a second with drawing off. At a quarter of the CPU's speed, Undo took 50 ms, and "Hide them" 360.
- Figures of three digits on a phone, dark mode, and the controls on a touch screen of 20 sizes, while playing, making and hunting, apart from bug 3.

Not tried: a real GPU, phone, tablet or pen, or any browser but Chromium.
