# Reviews

## 2027-01-09, of commit 726fcbf
Places are in pixels, in a window of 800 by 520. Each case below was seen on the page, in Chromium. Shares of a tray were counted from its cells, taking a tint below 40 to look purple.

### Bug: a secret is found, named and celebrated while none of its picture shows
**Input.** Choose "Make a hunt", and draw a tree on the ground, as one secret named "tree":
- the ground, right across the tray from (40, 380) to (760, 380);
- a trunk from (400, 380) up to (400, 190);
- a round crown of radius 52 about (400, 140), which touches the top wall.

Choose "Hide them". Drip lemon juice below the ground only, at y = 408 and x = 75, 125, … 725.

**The right answer** is 0 of 1, with no name. README.md says that a name shows once its secret stands out, and the hunts' ticket says "when it stands out plainly", and that a secret may touch a wall. The help asks for "color nearly all the way round its outside". The tree is inside no closed shape, and no color has come near its crown.

**What it did.** It said 1 of 1, showed "tree", and celebrated "All found, with 13 drops and 0 lumps". The tray showed one pink stripe along the bottom, and was plain purple above that, with no tree to be seen.

A house between a line of sky (y = 120) and a line of ground (y = 385), each right across the tray, goes the same way. Drip along y = 100 and y = 404, and "house" is found with just two pink stripes showing. README.md's "a secret's outside is the jelly that reaches the most walls" allows both, but can't be squared with its rule that a secret has to stand out.

### For the owner to decide
README.md gives each of these as a rule, but each could mislead or upset a child.

1. **Jelly that looks plain purple can read "Sour" or "Soapy", well clear of any color, and it stays so.** Open `/#APEZCGAAABxCIBd__NJcAHG`, drip lemon juice once at (400, 252), and wait a minute. The tester reads "Sour" at (491, 150), which is over 30 pixels from any pink. About three tenths of the cells that such a drop makes "Sour" look purple. So does a tenth of a whole garden that's been left alone, from the third minute on. The ticket says that plain purple reads "Neither".
2. **A hunt's secret can read "Neither" though pink has visibly reached it.** On that same tray, the secret is a dot at (311, 238), which bites a round purple notch out of the pink. It reads "Neither", with "Sour" on both sides. The pink against it is easy to see, but is weaker than what README.md calls plain color. The help says that the tester senses a secret once color has reached it.
3. **The tester traces a garden's hidden drawings, at no cost to the score.** On a fresh garden, press 6 and move along y = 340. It reads "Buffer, empty" on each hidden line, with no drop added. Only hunts hide their secrets from it.
4. **Undo can lose a name.** Draw a secret, choose "Next secret", type "dragon", and press Undo. The first secret's stroke goes, and so does "dragon", with no way back.

### Tried, and found right
- 1,500 fresh gardens and seas, in many shapes, each gave away just one drawing. In 60 that were left for 90 seconds, color never got even halfway round another.
- The ticket's case 3, on ten different jellies: "Sour" within 12 seconds, and "Soapy" within 28.
- Proved rules, on the page: 25 drops of each kind in opposite corners counted 25.0, 25.0 and 0.0. Dragging the tester changed no figure, and 18 lumps left the newest 16.
- Two tabs of different shapes on one hunt, one of them hidden. Markup and a right-to-left mark in a name. Full storage, which gets a warning.
- The tester with Escape, the help, a resize, and phones held both ways. Shortcuts inside the help and the menu. The controls at 24 widths from 280 to 1,500. 120 random steps.

Not tried: a real GPU, a real phone, or typing a name through an input method.
