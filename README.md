# Red Cabbage Garden

A tray of red cabbage jelly, drawn in the browser by WebGPU. Lemon juice turns it pink, and soapy water turns it blue, green and yellow. Drops open like flowers along the jelly's veins, and where the two kinds meet they cancel in a line of fizz. Drawings in invisible buffer stand out as purple islands until they've soaked up all that they can. Then they melt away, and the other liquid brings them back.

    stet run     # serves it at http://127.0.0.1:8080, for a browser that has WebGPU
    stet test    # runs the tests, which need Chromium
    stet prove   # proves the rules

## What you can do
- **Drip** lemon juice or soapy water. Tap for a drop, or hold or drag for more. Every drop on the jelly counts 1.0. What doesn't fit under it goes into the jelly close by, so a dropper that's held still grows a puddle.
- **Draw in buffer,** which glistens for three seconds and then dries clear. Drip inside a closed shape to color it in.
- **Lay a lemon slice or a bar of soap.** Each dissolves over 40 seconds, and pushes at a border all that time. A 17th takes the oldest away.
- **Test the jelly.** The tester reads the cell at its tip, under your pointer, your finger or the arrows, and puts nothing on it. Any pink is "Sour", any blue, green or yellow is "Soapy", and plain purple is "Neither". Buffer that's still purple says how much of its own capacity is used, rounded down, as in "Buffer, 40% full of acid", or "Buffer, empty" below 1%. Pressing with it makes the child wait, and isn't counted in the score.
- **Pour a fresh tray:** a garden or a sea with six secret drawings to find, a stained glass window to color in, or plain jelly. A garden or a sea gives one drawing away, and no more until something is added.
- **Watch.** A child begins on the first tray after two seconds. Once you've played, or asked for a fresh tray, it waits until you've stopped for ten. Switching off "Play by itself" stops it. Painting a tray in play with buffer switches it off too, and it stays off, on later trays as well, until you switch it on. After three minutes on a tray that you haven't touched, it pours the next, unless that's a hunt.
- **Make a hunt,** from the Fresh tray menu. Draw up to six named secrets in buffer, on jelly where they stay in sight. Jelly close to another secret is shaded, and takes no paint. Undo takes back a stroke and its buffer, and the browser keeps your work.
- **Hide them, and send the hunt.** It's a new, all purple tray with the child switched off, and the child never pours another over it. "Copy link" gives an address of at most 4,000 characters, which opens the same hunt from its start, cell for cell. A damaged link gets a message and a garden.
- **Find them all.** A secret's name shows once it stands out. After the last one of a hunt, a garden or a sea, the page celebrates, gives the drops and lumps that you used, and says if the child helped.

The figures under the tray count the acid and alkali in the jelly, in drops. Press `?` for the keys.

## Its rules
The jelly is a grid of about 38,000 cells, whose contents are whole numbers of units. A cell's *capacity* is how much its buffer can soak up, and its *tint* is the number that its color is drawn from. A *lump* is a lemon slice or a bar of soap. The world moves in *steps*, 60 a second.

The proofs stop short of the browser. For every rule below, it's only tested that your pointer, finger and keys are passed on rightly, and that the page draws and writes what the world holds.

### Proved of the jelly
These are in site/src/cell.stet, tray.stet and figures.stet. No other code can write a cell, so they hold whatever the tools or the child do.

- **Acid and alkali cancel one for one.** Each unit that went into the tray is still there, or has made salt with exactly one unit of the other kind.
- **Their difference over the whole tray changes only when something is added,** and then by exactly the amount that went in. Spreading doesn't change it, and nor does painting buffer. What's poured on a cell all goes in, unless the cell reaches full strength first.
- **A buffered cell has no tint until its capacity is used up,** and after that its tint is just the excess.
- **A buffer holds what it soaks up until the other liquid cancels it.** It never loses more than is canceled, and never leaks into a purple neighbor or one of its own color.
- **Only painting changes a capacity,** and it never lowers one. New jelly starts with no liquid. That bare jelly is a weak buffer is only tested.
- **Spreading only evens colors out.** Liquid passes only between cells that touch, never through a wall, and never between two purple cells. Neither tint overshoots the other, and a clear difference always moves something. That every pair of neighbors gets its turn, and just how much flows, are only tested.
- **The figures add up.** Each is less than a tenth of a drop from the true sum over the cells, and Acid less Alkali is exactly Difference. While the two cancel, Difference stands still and neither of the others rises.

### Proved of the world
These are in world.stet, hand.stet, splash.stet, secrets.stet and controls.stet. Once a fresh tray has its drawings and its opening colors, only a step can pour or paint on it.

- **Liquid is only added by a drop that lands or a lump that lies on the tray,** and it's of that drop's or lump's kind. Each drop lands once. Which cells they reach, how much a lump gives, a drop's falling time and a lump's 40 seconds are only tested.
- **Every drop that lands adds exactly one drop,** wherever it lands and whoever drips it. It only adds less when that fills every cell of the tray. That the overflow goes to the nearest cells with room is only tested.
- **A drop or a lump only appears when you or the child use a tool,** and at the place where it was used. So once you've let go, the child is off, and the last of them has gone, the difference stays as it is.
- **No press or stroke of buffer is lost.** Each is used at the next step, in order, with the tool and the place that it was made with. Which cells a stroke covers is only tested.
- Capacities only change while you or the child use the buffer dropper, and that adds no liquid.
- There are never more than 16 lumps, and laying a 17th takes away just the oldest.
- **The child never replaces a tray that you've pressed on.** That it leaves an untouched hunt alone too, and does replace other trays, is only tested.
- While you press, the child uses no tool, and its wait starts over. That it then waits the whole ten seconds, and does so on a tray that you asked for, is only tested.
- **Adding buffer to the jelly switches the child off, and while it's off it does nothing.** No other tool switches it off, and it never switches itself on. That going over old buffer counts too, that a stroke beside the tray doesn't, and that it stays off on later trays, are only tested.
- The list of finds has just the drawings that are found, once each, and keeps its order.
- **A drawing is only found once nine tenths of the jelly that counts as its outside has plain color,** and nine tenths of each side of it. Which jelly counts, and which of that makes a side, are only tested. It's also only tested that plain color is a tint of 90 or more, that most of the drawing has to be purple still, and that one which stands out is found.
- **The score is taken when the last secret is found, and never changes after that.** It counts each of your drops that has landed and each lump that you've laid, and none of the child's. It says that the child helped once one of its drops has landed or it has laid a lump. A child that's off can't begin to help, except by a drop that was already falling.

### Proved of hunts
These are in link.stet, names.stet, digits.stet, draft.stet, stencil.stet, secrets.stet and world.stet. It's only tested that "Hide them" puts all that you drew into the link, and that the link's strokes then become the same secrets, cell for cell, on your tray and your friend's.

- **A link gives exactly the shape, seed, strokes and names that were put into it, or no hunt at all.** That an undamaged link does open is only tested.
- **A link whose part after the `#` is cut short, or has any one character changed, gives no hunt.** Greater damage isn't covered by the proof, but would have to match a 32-bit checksum.
- **A link has at most 4,000 characters,** if the page's own address has at most 300. Nothing that you can make is too big for that, or has more than six secrets. That 20 emoji fit in a name is only tested.
- **While you make a hunt, no paint goes on a finished secret, or within eight cells of it.** Drawing never changes an earlier secret's strokes or name, and paints nothing once the gauge is empty. That "Next secret" finishes a secret, and that a stroke covers all of its other cells, are only tested.
- **A stroke begins with one dot at most, under the dropper,** whatever became of the last one. That each press on the page begins a stroke is only tested.
- **A thin secret is never drawn wider before color has reached it.** That it's wide enough to see after that is only tested.
- **A hunt begins with no liquid, no finds and no score,** and its secrets are in the strongest buffer. From then on, the rules of the jelly and the world hold for it.

### Proved of fingers, pens and mice
These are in pointers.stet. A pointer is *at work* while it's pressed, the hand follows it, and it's over the jelly. Whether a place or a path is over the jelly is only tested.

- **A finger that lands, shifts or lifts beside the jelly doesn't move, press or release the hand,** unless the hand was already following it.
- **While one pointer is at work, no other moves, presses or releases the hand.** Any other press on the jelly begins a stroke where it's made.
- A resting pointer that slides onto the jelly, while no other is at work, draws from where it last was. That a finger which lands on the cloth is remembered for this is only tested.
- **The hand is let go before it goes to another pointer,** so a stroke never joins two of them. That the arrows take it over in the same way is only tested.

### Proved of the tester
These are in reading.stet, grain.stet, tray.stet, secrets.stet and world.stet.

- **A percentage is always that of the cell at the tip,** out of its own capacity, and rounded down. **It's 100% just when one more unit would color the cell.**
- Any tint reads "Sour" or "Soapy", even one too faint to see. Bare jelly's own capacity is too small to count as buffer, and buffer only reads empty below 1%.
- There's a reading whenever you hold the tester over the jelly, and at no other time.
- **Testing changes nothing on the tray.** Pressing with the tester counts as playing, so the child waits. It leaves the jelly, the drops, the lumps, the score, the finds and "Play by itself" as they were.
- **A hunt's secret reads "Neither"** until it holds some liquid, has plain color against it, or is found. Paler color isn't enough, even where you can see it. Every other cell reads truly. That your own paint over such a secret reads like any other paint is only tested.
- The child never holds the tester.

The proofs are about calls that return. Some indexes and sums, such as the index of a cell under a splash, are **checked at run time** instead, and a failure there would stop the world. `stet check -v` lists them. The browser, the GPU and Stet's page runtime are trusted.

### Only tested
- That the tray matches a slow, plain version of the chemistry in model.tests, cell by cell, over random pours, coats and spreads.
- That any run of moves, presses and changes of tool makes just the drops, lumps and buffer that a watcher would expect, in gestures.tests.
- That a drop spreads evenly, and that borders advance, stall and retreat.
- That a drop and a dab of buffer land under the pointer, also after the window has changed shape, and that the pace is the same at 30, 60 and 144 frames a second.
- That a fresh garden or sea shows one drawing between pink and green in any window, and that its colors die out well before they get round another.
- That every secret which can be hidden can be found, over random scrawls and some awkward shapes, and which jelly counts as its outside. That a found secret shows in purple, however thin it is.
- That a hunt gives nothing away: until color gets to a secret, the jelly's tints, the tester's readings and the child's hand are the same wherever it's hidden, and the page has no name.
- That Undo gives back just the drawing and the buffer that there were, that the browser keeps the work, and that there's enough buffer for six drawings like the garden's.
- That the tester's reading keeps up with the jelly and with a fresh tray, stays inside the window and clear of a finger, and doesn't show while a hunt is being made.
- That a resting thumb changes nothing that a finger or a mouse draws, and that a finger can still press the buttons. Touch has only been emulated, and a pen takes the mouse's path through the code.
- That every control is inside the window and clear of the others, with a touch screen or a mouse, at widths from 320 pixels up: on both sides of each change of style, and at every 60th.
- That the page follows its address, and copies or shows the link.
- Where bubbles rise, and what the child does, including that it finds all six drawings, and a hunt's secrets, also those that cut the tray apart.
- Everything that's drawn or written. Tests read pixels of the jelly, the tray, droppers, the probe, drops, ripples, wet and dry buffer, foam and lumps, and read the page's text. The picture blends neighboring cells, so a color may reach about a cell into buffer.

The tests are meant to hold whatever the random choices are, so they look for a drawing or the child's dropper, and don't name its place.

It has only been run on Chromium's software GPU, so its speed on a real one is unmeasured.

## Where the brief was silent
- Buffer stays where it's painted, and slows liquid that seeps through it. It holds what it soaks up until the other liquid cancels that.
- Buffer that's painted on pink or green soaks that color up and shows purple, as real buffer would. So a secret has to be drawn on purple jelly.
- Painting a cell twice doesn't make it stronger.
- Bare jelly is a very weak buffer too, which gives each color a sharp edge.
- A lump adds its liquid as it dissolves, so the difference moves while one lies on the tray. What it has over a wall or a full cell is left out.
- A drop beside a wall is shared among the cells that it covers, so it's stronger there. A puddle uses up any buffer in its way.
- The child drips beside a drawing that's nearly found, and on one that has melted unseen, so that it finds them all in time.
- A stroke of buffer sends the child away at the step that paints it, so switching on within that same frame doesn't last.
- A finger does nothing until it touches the jelly itself, so a thumb on the cloth or the rim paints nothing, and doesn't make the child wait. One that has slid off the jelly gives way to any other pointer, or to the arrows, and begins a new stroke if it then comes back. A second pointer that touches the jelly while the first is at work there does nothing until it's lifted. While a thumb rests, a tap of up to 0.6 seconds presses a button, unless something is at work on the jelly.
- A tray takes its shape from the window when it's poured, and keeps it.
- A reload or "Fresh tray" loses the tray, and neither asks first.
- While you make a hunt, the chosen tool and "Play by itself" are left as they were, and can't be changed. Until there's a stroke, "Make a hunt" gives jelly in the window's shape. Two tabs share the one piece of work.
- A stroke that paints nothing, as beside the tray or on shaded jelly, uses no buffer and isn't a stroke. Going over the same secret's paint does use some. Undoing back into an earlier secret forgets the later one's name.
- A name's characters are counted as a reader would, so a family emoji is one. A name with so many piled-up accents that a link couldn't hold it is cut sooner.
- **A secret's outside is the jelly that reaches all four walls, or if it cuts the tray apart, all the jelly that reaches any wall.** So a ring, a house that stands on a wall, and a shape with only a small gap each have an inside, while a line right across the tray needs color on both sides, and so does a tree that joins it to the top. A frame along the walls has next to no outside, and is found from within, where all of the jelly counts. The rule has two limits. Whatever is drawn inside a closed shape needn't show, like the eyes in a face. And once a secret cuts the tray apart, a shape of it that only a wall closes needs color inside too.
- Where a secret's outside is in several pieces, each is a *side* that needs its own color, unless it borders less than a quarter as much of the secret as the longest. A detail that's under a tenth of its side may still be unseen when the secret is found.
- The shading or a wall can leave part of a hunt's secret less than three cells wide. Once color has reached that secret, such a part is drawn a cell wider on each side until it melts, and by a wall it's drawn five cells deep. Only the picture changes, so the tester reads "Sour" or "Soapy" on that purple fringe.
- In a hunt, the child isn't told where the secrets are, and doesn't doodle. It only helps one out that color has nearly got round, or has melted.
- **In a hunt, the tester can't sense a secret until color reaches it,** since nothing may give its place away before then. It reads "Neither" there, as on bare jelly, or "Buffer, empty" where you've painted over it. The whole secret reads truly while liquid has soaked into any of it or plain color touches it, and once it's found. That rule is only for hunts, so the tester does sense a garden's or a sea's hidden drawings.
- The tester goes by the cell and not by the picture, so a trace of color that's too faint to see reads "Sour" or "Soapy". Only pressing with it counts as playing, so you can hover and watch the child fill a buffer.
- Any address with a `#` that isn't a whole hunt is a damaged link. The code only keeps names from a glance, and isn't a cipher.
- Names that don't all fit above the tray scroll sideways.
- While the browser has no GPU, the world stands still, the tester reads nothing, and presses on it are forgotten.

## The code
It's all in site/src. The chemistry runs on the CPU, where it can be proved and counted, and the GPU draws it.

| Part | Files |
|-|-|
| The rules | cell, tray |
| What happens on the tray | world, hand, tool, splash, grain, child, errands, score, reading, chance |
| Fresh trays | recipes, secrets, garden_drawings, sea_drawings, stained_glass, shapes |
| Hunts | hunt, draft, stencil, surround, slivers, names, link, digits |
| Things that move and are drawn | dropper, probe, lump, fizz, surface |
| The picture | scene, jelly, easel, colors, kitchen, layout |
| The page | app, screen, controls, making, sharing, address, input, pointers, taps, keys, notes, readout, figures, help |

The page uses Stet's look, icons, menus, tooltips, dialog, toasts and shortcuts, and its floating panel for the tester's reading. It leaves extra/undo, whose history is whole copies that a reload would lose, while a hunt's own list of strokes is kept anyway. The damaged link's message isn't a toast, since it has to go when its garden does. None of the other ready-made parts has a job here.
