# Red Cabbage Garden

A tray of red cabbage jelly, drawn in the browser by WebGPU. Lemon juice turns it pink, and soapy water turns it blue, green and yellow. Drops open like flowers along the jelly's veins, and where the two kinds meet they cancel in a line of fizz. Drawings in invisible buffer stand out as purple islands until they've soaked up all that they can. Then they melt away, and the other liquid brings them back.

    stet run     # serves it at http://127.0.0.1:8080, for a browser that has WebGPU
    stet test    # runs the tests, which need Chromium
    stet prove   # proves the rules

## What you can do
- **Drip** lemon juice or soapy water. Tap for a drop, or hold or drag for more. Every drop on the jelly counts 1.0. What doesn't fit under it goes into the jelly close by, so a dropper that's held still grows a puddle.
- **Draw in buffer,** which glistens for three seconds and then dries clear. Drip inside a closed shape to color it in.
- **Lay a lemon slice or a bar of soap.** Each dissolves over 40 seconds, and pushes at a border all that time. A 17th takes the oldest away.
- **Test the jelly.** The tester reads the cell at its tip, under your pointer, your finger or the arrows, and puts nothing on it. Any pink is "Sour", any blue, green or yellow is "Soapy", and plain purple is "Neither". Buffer that's still purple says how much of its own capacity is used, rounded down, as in "Buffer, 40% full of acid", or "Buffer, empty" below 1%. Pressing with it makes the child wait, and isn't counted in the score.
- **Pour a fresh tray:** a garden or a sea with six secret drawings to find, a stained glass window to color in, or plain jelly. A garden or a sea gives one drawing away, and no more until something is added.
- **Watch.** A child begins on the first tray after two seconds. Once you've played, or asked for a fresh tray, it waits until you've stopped for ten. Switching off "Play by itself" stops it. Painting a tray in play with buffer switches it off too, and it stays off, on later trays as well, until you switch it on. After three minutes on a tray that you haven't touched, it pours the next, unless that's a hunt.
- **Make a hunt,** from the Fresh tray menu. Draw up to six named secrets in buffer, on jelly where they stay in sight. Jelly close to another secret is shaded, and takes no paint. Undo takes back a stroke and its buffer, and the browser keeps your work.
- **Hide them, and send the hunt.** It's a new, all purple tray with the child switched off, and the child never pours another over it. "Copy link" gives an address of at most 4,000 characters, which opens the same hunt from its start, cell for cell. A damaged link gets a message and a garden.
- **Find them all.** A secret's name shows once it stands out. After the last one of a hunt, a garden or a sea, the page celebrates, gives the drops and lumps that you used, and says if the child helped.

The figures under the tray count the acid and alkali in the jelly, in drops. Press `?` for the keys.

## Its rules
The jelly is a grid of about 38,000 cells, whose contents are whole numbers.

### Proved of the jelly
These are in site/src/cell.stet, tray.stet and figures.stet. No other code can write a cell, so they hold whatever the tools or the child do.

- **Acid and alkali cancel one for one.** Each unit that went into the tray is still there, or has made salt with exactly one unit of the other kind.
- **Their difference over the whole tray changes only when something is added,** and then by exactly the amount that went in. Spreading doesn't change it, and nor does painting buffer. A dose goes in whole, unless its cell reaches full strength first.
- **A buffered cell has no tint until its capacity is used up,** and after that its tint is just the excess. A cell's tint is the number that its color is drawn from.
- **A buffer holds what it soaks up until the other liquid cancels it.** In a pour or a trade, it loses no more than the salt that's made, and it only gives any up to a neighbor that shows the other color.
- **Only painting changes a capacity,** and it never lowers one. A new tray starts empty, with the capacities that were asked for. That bare jelly asks for a weak buffer is only tested.
- **Two cells that trade only even out.** Neither tint overshoots, a clear difference always moves something, and nothing passes between two purple cells. Only cells that touch trade, and never through a wall. That every such pair gets its turn, and just how much flows, are only tested.
- **The figures add up.** The totals behind them are the true sums over the cells, each figure is less than a tenth of a drop from its total, and Acid less Alkali is exactly Difference. While the two cancel, Difference stands still and neither of the others rises. Writing them on the page is only tested.

### Proved of the world
These are in world.stet, hand.stet, splash.stet, secrets.stet and controls.stet. Once a fresh tray has its drawings and its opening colors, only the world's step can pour or paint on it, which the compiler checks from app.stet.

- **Liquid is only added by a drop that lands or a lump that lies on the tray.** So the difference only rises with acid from one of those, and only falls with alkali. A step makes one splash for each of them, and every splash has the place and the liquid of one. A drop that has landed is gone, and no other is. How much a lump's splash holds and which cells a splash reaches are only tested, and so are a drop's falling time and a lump's 40 seconds.
- **Every drop that lands adds exactly one drop,** wherever it lands and whoever drips it. It only adds less when that fills every cell of the tray. That the overflow goes to the nearest cells with room is only tested.
- **A step only makes a drop or a lump when a hand uses a tool,** and puts it where the tool was used, if that's on the jelly. So once you've let go, the child is off, and the last of them has gone, the difference stays as it is.
- **Every press, and every stretch of a stroke of buffer, is used at the next step,** in order, with the tool and the place that it was made with. Turning the browser's events into those moves is only tested, and so are the cells that a stroke covers.
- Capacities only change while you or the child use the buffer dropper, and that adds no liquid.
- There are never more than 16 lumps, and laying a 17th takes away just the oldest.
- The child's boredom never replaces a hunt, nor a tray that you've pressed on, even if no step has seen the press yet. That it does replace an untouched one is only tested.
- While your hand is down, the child's is off the tray, and its wait starts over. That it then sits out the ten seconds, and does so on a tray that you asked for, is only tested.
- **A step in which you add buffer to the jelly switches the child off, and while it's off it does nothing.** No step switches it on, and only your own buffer dropper switches it off. That going over old buffer counts too, that a stroke beside the tray doesn't, and that the button shows it and keeps it for later trays, are only tested.
- Bringing the list of found drawings up to date adds just those that are found, once each, and keeps its order.
- **A drawing is only counted as found with plain color round nine tenths of it.** Plain color is a tint of 90 or more, so a fainter trace doesn't count. How that tint looks, which cells lie round a drawing, that most of its outline has to be purple, and that one which stands out is counted, are only tested.
- **The score is the tally at the step that finds the last secret, and never changes after that.** The tally has each of your drops as it lands and each of your lumps as it's laid, and none of the child's. It says that the child helped once one of its drops has landed or it has laid a lump, and that can't begin while it's off and has no drop in the air. Writing the score on the page is only tested.

### Proved of hunts
These are in link.stet, names.stet, digits.stet, draft.stet, stencil.stet, secrets.stet and world.stet.

- **A link's code gives exactly the shape, seed, strokes and names that it was made from, or no hunt at all.** That a whole code does open, and that those then pour the same cells, are only tested. Your own tray is poured from the code too.
- **A code that's cut short, or has any one character changed, gives no hunt.** Greater damage has to match a 32-bit checksum, so it's all but sure to be refused.
- **A link has at most 4,000 characters,** if the page's own address has at most 300. A hunt in the making always stays within the limits that this rests on, which include six secrets. That 20 emoji fit in a name is only tested, with the longest of each kind.
- **No paint goes within eight cells of a finished secret,** and a finished secret's cells never take paint again. Drawing never changes an earlier secret's strokes or name, and paints nothing once the gauge is empty. That a stroke covers all of its other cells is only tested.
- **A hunt begins with no liquid, no finds and no score,** and every cell of each secret has the strongest buffer. From then on it's a tray in play, so all of the rules above hold for it. Strokes are only taken back from a hunt in the making, which is no tray.

### Proved of the tester
These are in reading.stet, grain.stet, tray.stet, secrets.stet and world.stet.

- **A percentage is always that of the cell at the tip,** out of its own capacity, and rounded down. **It's 100% just when one more unit would color the cell.** Any tint reads sour or soapy, fresh jelly's own capacity is too small to count as buffer, and buffer only reads empty below 1%. That the tip is under your pointer, and writing the reading on the page, are only tested.
- There's a reading just while your hand holds the tester over the jelly. Turning the browser's events into that hand is only tested.
- **Testing changes nothing.** Pressing with the tester makes the child stand aside and counts as a touch. It leaves the jelly, the drops, the lumps, the tally, the finds and the switch as they were, and the rest of the step goes on as usual.
- **A hunt's secret reads "Neither"** while it's unfound, holds no liquid and has no plain color against it, except where it's been painted over. Every other cell reads truly. Keeping track of that paint, and that it then reads like any other paint, are only tested.
- The child never holds the tester.

The proofs are about calls that return. Some indexes and sums, such as the index of a cell under a splash, are **checked at run time** instead, and a failure there would stop the world. `stet check -v` lists them. The browser, the GPU and Stet's page runtime are trusted.

### Only tested
- That the tray matches a slow, plain version of the chemistry in model.tests, cell by cell, over random pours, coats and spreads.
- That any run of moves, presses and changes of tool makes just the drops, lumps and buffer that a watcher would expect, in gestures.tests.
- That a drop spreads evenly, and that borders advance, stall and retreat.
- That a drop and a dab of buffer land under the pointer, also after the window has changed shape, and that the pace is the same at 30, 60 and 144 frames a second.
- That a fresh garden or sea shows one drawing between pink and green in any window, and that its colors die out well before they get round another.
- That every secret which can be hidden can be found, over random scrawls and some awkward shapes, and which jelly counts as its outside.
- That a hunt gives nothing away: until color gets to a secret, the jelly's tints, the tester's readings and the child's hand are the same wherever it's hidden, and the page has no name.
- That Undo gives back just the drawing and the buffer that there were, that the browser keeps the work, and that there's enough buffer for six drawings like the garden's.
- That the tester's reading keeps up with the jelly and with a fresh tray, stays inside the window and clear of a finger, and doesn't show while a hunt is being made.
- That the page follows its address, and copies or shows the link.
- Where bubbles rise, and what the child does, including that it finds all six drawings, and a hunt's secrets.
- Everything that's drawn or written. Tests read pixels of the jelly, the tray, droppers, the probe, drops, ripples, wet and dry buffer, foam and lumps, and read the page's text. The picture blends neighboring cells, so a color may reach about a cell into buffer.

The tests are meant to hold whatever the random choices are, so they look for a drawing or the child's dropper, and don't name its place.

It has only been run on Chromium's software GPU, so its speed on a real one is unmeasured.

## Where the brief was silent
- Buffer stays where it's painted, and slows liquid that seeps through it. It holds what it soaks up until the other liquid cancels that.
- Buffer that's painted on pink or green soaks that color up and shows purple, as real buffer would. So a secret has to be drawn on purple jelly.
- Painting a cell twice doesn't make it stronger.
- Bare jelly is a very weak buffer too, which gives each color a sharp edge.
- A lump adds its liquid as it dissolves, so the difference moves while one lies on the tray. What it has over a wall or a full cell is left out.
- A drop beside a wall is shared among the cells that it covers, so it's stronger there. A puddle uses up any buffer in its way.
- The child drips beside a drawing that's nearly found, and on one that has melted unseen, so that it finds them all in time.
- A stroke of buffer sends the child away at the step that paints it, so switching on within that same frame doesn't last.
- A tray takes its shape from the window when it's poured, and keeps it.
- A reload or "Fresh tray" loses the tray, and neither asks first.
- While you make a hunt, the chosen tool and "Play by itself" are left as they were, and can't be changed. Until there's a stroke, "Make a hunt" gives jelly in the window's shape. Two tabs share the one piece of work.
- A stroke that paints nothing, as beside the tray or on shaded jelly, uses no buffer and isn't a stroke. Going over the same secret's paint does use some. Undoing back into an earlier secret forgets the later one's name.
- A name's characters are counted as a reader would, so a family emoji is one. A name with so many piled-up accents that a link couldn't hold it is cut sooner.
- A secret's outside is the jelly that reaches the most walls. So a shape that a wall closes, or that has only a small gap, has an inside, and a line right across the tray needs color on both sides. A frame along the walls has no outside, and is found from within.
- In a hunt, the child isn't told where the secrets are, and doesn't doodle. It only helps one out that color has nearly got round, or has melted.
- **In a hunt, the tester can't sense a secret until color reaches it,** since nothing may give its place away before then. It reads "Neither" there, as on bare jelly, or "Buffer, empty" where you've painted over it. The whole secret reads truly while liquid has soaked into any of it or plain color touches it, and once it's found. That rule is only for hunts, so the tester does sense a garden's or a sea's hidden drawings.
- The tester goes by the cell and not by the picture, so a trace of color that's too faint to see reads "Sour" or "Soapy". Only pressing with it counts as playing, so you can hover and watch the child fill a buffer.
- Any address with a `#` that isn't a whole hunt is a damaged link. The code only keeps names from a glance, and isn't a cipher.
- Names that don't all fit above the tray scroll sideways.
- While the browser has no GPU, the world stands still, the tester reads nothing, and presses on it are forgotten.

## The code
It's all in site/src. The chemistry runs on the CPU, where it can be proved and counted, and the GPU draws it.

| Part | Files |
|-|-|
| The rules | cell, tray |
| What happens on the tray | world, hand, tool, splash, grain, child, errands, score, reading, chance |
| Fresh trays | recipes, secrets, garden_drawings, sea_drawings, stained_glass, shapes |
| Hunts | hunt, draft, stencil, surround, names, link, digits |
| Things that move and are drawn | dropper, probe, lump, fizz, surface |
| The picture | scene, jelly, easel, colors, kitchen, layout |
| The page | app, screen, controls, making, sharing, address, input, keys, notes, readout, figures, help |

The page uses Stet's look, icons, menus, tooltips, dialog, toasts and shortcuts, and its floating panel for the tester's reading. It leaves extra/undo, whose history is whole copies that a reload would lose, while a hunt's own list of strokes is kept anyway. The damaged link's message isn't a toast, since it has to go when its garden does. None of the other ready-made parts has a job here.
