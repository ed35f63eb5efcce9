# Red Cabbage Garden

This is a kitchen experiment for a child to play with in a browser. Red cabbage jelly is purple. Lemon juice turns it pink, and soapy water turns it blue, green and yellow. Where the two meet, they cancel in a line of fizz. Drawings in invisible buffer stand out as purple islands until they've soaked up all that they can. Then they melt away, and the other liquid brings them back. You can look for hidden drawings, or hide your own and send them to a friend.

## Run it

    stet run     # serves it at http://127.0.0.1:8080, for a browser that has WebGPU
    stet prove   # proves the rules, in about a minute
    stet test    # runs the tests, which need Chromium and take about twenty minutes

## Play

Try a small hunt first.

1. Open http://127.0.0.1:8080/#AuEZCGD9CxxC3BibNGEEKJCHHVWWjjsmluuwpaa__xCsBi__BrhNME. The jelly is all purple, and the page says "0 of 2 secret drawings found".
2. Click once in the very middle of the jelly, to drip lemon juice there.
3. Within two seconds, a purple dot stands out in the pink. The page says "1 of 2 secret drawings found", and names it "secret 2". Under the tray, Acid is 1.0, Alkali is 0.0 and Difference is 1.0.

The buttons under the tray choose a tool. Tap for a drop of lemon juice or soapy water, or hold or drag for more. Draw a closed shape in buffer, and drip inside to color it in. Lay a lemon slice or a bar of soap to push at a border, or point the tester to see how full a buffer is. If you stop, a child takes a turn. "Fresh tray" pours new jelly, or lets you make a hunt. The figures under the tray count the acid and alkali in the jelly, in drops. Press `?` for the help and the keys.

## The rules

The jelly is a grid of about 38,000 cells, which hold whole numbers of units. A cell's *capacity* is how much its buffer can soak up, and its *tint* is the number that its color is drawn from. *Plain color* is a tint of 90 or more. A *lump* is a lemon slice or a bar of soap. The world moves in *steps*, 60 a second.

Each topic lists the rules that are **proved** for every input, and then those that are **only tested** on some. Anything that it says before those lists isn't proved.

The proofs stop short of the browser. It's only tested that your pointer, finger and keys are passed on rightly, and that the page draws and writes what the world holds. The proofs are also about calls that return. Some indexes and sums are checked at run time instead, where a failure would stop the world, and `stet check -v` lists them. The browser, the GPU and Stet's page runtime are trusted.

### The jelly

Proved, whatever the tools or the child do:
- Acid and alkali cancel one for one. Each unit that went in is still there, or has made salt with one unit of the other kind.
- Their difference over the whole tray changes only when something is added, and by exactly that amount. What's poured on a cell all goes in, unless the cell reaches full strength first.
- A cell has no tint until its capacity is used up, and after that its tint is just the excess.
- A buffer holds what it soaks up until the other liquid cancels it. It loses no more than is canceled, and never leaks into a purple neighbor or one of its own color.
- Only painting changes a capacity, and it never lowers one. A second coat is no stronger than the first. New jelly has no liquid.
- Spreading only evens colors out. Liquid passes only between cells that touch, and never through a wall or between two purple cells. Neither tint overshoots the other, and a clear difference always moves something.
- Each figure under the tray is within a tenth of a drop of the true sum, and Acid less Alkali is exactly Difference. While the two cancel, Difference stands still and neither of the others rises.

Only tested:
- Every pair of neighbors gets its turn, and as much flows as in a slow, plain model of the chemistry.
- A drop spreads evenly, but runs ahead along the jelly's veins. Borders advance, stall and retreat, and bubbles rise along them.
- Bare jelly is a very weak buffer, which gives each color a sharp edge.

### Drops, lumps and buffer

Proved:
- Once a tray has been poured, liquid is only added by a drop that lands or a lump that lies on it, and is of that one's kind.
- Each drop lands once and adds exactly 1.0, wherever it lands and whoever drips it. It only adds less when that fills every cell of the tray.
- A drop or a lump only appears when you or the child use a tool, and where it was used. So once you've let go, the child is off and the last of them has gone, the difference stays as it is.
- No press or stroke of buffer is lost. Each is used at the next step, in order, with the tool and the place that it was made with.
- There are never more than 16 lumps, and a 17th takes away just the oldest.
- Capacities only change while you or the child use the buffer dropper, which adds no liquid.

Only tested:
- Any run of moves, presses and changes of tool makes just the drops, lumps and buffer that a watcher would expect. They land under the pointer, and the pace is the same at 30, 60 and 144 frames a second.
- A drop falls for a moment, and opens like a flower. Beside a wall, fewer cells share it, so it's stronger there. What doesn't fit goes to the nearest cells with room, so a dropper that's held still grows a puddle, which uses up any buffer in its way.
- A lump adds its liquid as it dissolves, over 40 seconds. What it has over a wall or a full cell is left out.
- Buffer covers the cells along its stroke, glistens for three seconds and dries clear. It stays where it's painted, and slows liquid that seeps through it.
- Buffer that's painted on pink or green soaks that color up and shows purple. So a secret has to be drawn on purple jelly.

### Fresh trays

A fresh tray is a garden or a sea with six secret drawings, a stained glass window to color in, or plain jelly. A reload or "Fresh tray" loses the tray that's in play, and neither asks first.

Only tested:
- A tray takes its shape from the window when it's poured, and keeps it.
- A garden or a sea gives one drawing away, between pink and green, and no more until something is added.

### Finding secrets

A secret is found once it stands out in purple, and the page then shows its name. Its *surround* is the jelly from two to four cells outside it. After the last one of a hunt, a garden or a sea, the page celebrates and gives your score.

Proved:
- A secret is only found once nine tenths of its surround has plain color, and nine tenths of each large piece of it.
- The list of finds has just the secrets that are found, once each, and keeps its order.
- The score is taken when the last secret is found, and never changes. It counts your drops that have landed and the lumps that you've laid, and none of the child's.
- The score says that the child helped once one of its drops has landed or it has laid a lump. A child that's off can't begin to help, except by a drop that was already falling.

Only tested:
- Six tenths of a secret also has to be purple still. One that has that and its color is found, and every secret that can be hidden can be found.
- A hand-drawn secret's outside is the jelly that reaches all four walls. So a ring, a house that stands on a wall, and a shape with only a small gap each have an inside, and what's drawn there needn't show, like the eyes in a face.
- If a secret cuts the tray apart, its outside is all the jelly that reaches any wall. So a line right across the tray needs color on both sides, as does a tree that joins it to the top, and a shape that only a wall closes then needs color inside too.
- A frame along the walls has next to no outside, and is found from within, where all of the jelly counts.
- A piece of a surround is large unless it has less than a quarter as much as the longest. A detail that's under a tenth of its piece may still be unseen when the secret is found.

### The child

The child begins on the first tray after two seconds, and half a second after "Play by itself" is switched on. A stroke of buffer switches it off at the step that paints it, so switching on within that same frame doesn't last.

Proved:
- While you press, the child uses no tool, and its wait starts over.
- Adding buffer to the jelly switches the child off, and no other tool does. While it's off it does nothing, and it never switches itself on.
- It never replaces a tray that you've pressed on, and it never holds the tester.

Only tested:
- It waits ten seconds after you've played, or asked for a fresh tray.
- Going over old buffer switches it off too, and a stroke beside the tray doesn't. It stays off on later trays, until you switch it on.
- After three minutes on a tray that you haven't touched, it pours the next. A garden is followed by stained glass, that by a sea, and a sea or plain jelly by a garden. It never pours over a hunt.
- It drips beside a secret that's nearly found, and on one that has melted unseen, so it finds them all in time. In a hunt, it's told nothing else of where they are, and it doesn't doodle.

### The tester

The tester reads the cell at its tip, under your pointer, your finger or the arrows. Only pressing with it counts as playing, so you can hover and watch the child fill a buffer.

Proved:
- There's a reading whenever you hold the tester over the jelly, and at no other time.
- Any pink reads "Sour", and any blue, green or yellow reads "Soapy", even a tint too faint to see. Purple jelly with no buffer but its own reads "Neither".
- Buffer that's still purple says how much of its own capacity is used, rounded down, as in "Buffer, 40% full of acid". It reads "Buffer, empty" only below 1%, and 100% just when one more unit would color it.
- Where you haven't painted over it, a hunt's secret reads "Neither" until any of it holds liquid, has plain color against it, or is found. Paler color isn't enough, even where you can see it. Every other cell reads truly.
- Pressing with the tester makes the child wait. It leaves the jelly, the drops, the lumps, the score, the finds and "Play by itself" as they were.

Only tested:
- Your own paint over a hunt's secret reads like any other paint.
- Only hunts keep secrets from the tester, so it does sense a garden's or a sea's hidden drawings.
- The reading keeps up with the jelly and with a fresh tray, and stays inside the window and clear of a finger.

### Making a hunt

You draw up to six named secrets in buffer, on jelly where they stay in sight. Going over a secret's own paint uses more buffer, and undoing back into an earlier secret forgets the later one's name.

Proved:
- No paint goes on a finished secret, or within eight cells of it.
- Drawing never changes an earlier secret's strokes or name, and paints nothing once the gauge is empty.
- A stroke begins with one dot at most, under the dropper.
- Nothing that you can make has more than six secrets, or is too big for a link.

Only tested:
- "Next secret" finishes a secret, and shades the jelly that's too close to it. There's enough buffer for six drawings like the garden's.
- Each press begins a stroke, whatever became of the last one, and the stroke covers all of its cells that can take paint. One that paints nothing uses no buffer, and isn't a stroke.
- Undo takes back a stroke and its buffer. The browser keeps your work, and two tabs share it. Until there's a stroke, the jelly takes the window's shape.
- A name has up to 20 characters, counted as a reader would, so a family emoji is one. A name with more piled-up accents than a link could hold is cut sooner.
- The chosen tool and "Play by itself" are left as they were, and can't be changed. The tester reads nothing.

### Hiding and sending a hunt

"Hide them" pours a new, all purple tray, and "Copy link" gives an address that opens the same hunt from its start. A link only keeps names from a glance, and isn't a cipher. Damage to more than one of its characters would have to match a 32-bit checksum to get past.

Proved:
- A link gives exactly the shape, seed, strokes and names that were put into it, or no hunt at all.
- A link whose part after the `#` is cut short, or has any one character changed, gives no hunt.
- A link has at most 4,000 characters, if the page's own address has at most 300.
- A hunt begins with no liquid, no finds and no score, and its secrets are in the strongest buffer. From then on, the rules of any other tray hold for it.
- A thin secret is never drawn wider before color has reached it.

Only tested:
- "Hide them" puts all that you drew into the link. An undamaged link opens it with the child switched off, and has the same secrets, cell for cell, for you and your friend.
- The page follows its address, and shows the link if the browser won't copy it. Any address with a `#` that isn't a whole hunt gets a message and a garden.
- Until color gets to a secret, nothing gives it away. The tints, the tester's readings and the child's hand are the same wherever it's hidden, and the page has no name.
- A found secret shows in purple, however thin it is. The shading or a wall can leave part of one less than three cells wide. From when color reaches that secret until the part melts, it's drawn a cell wider on each side, or five cells deep by a wall. Only the picture changes, so the tester reads "Sour" or "Soapy" on that purple fringe.

### Fingers, pens and mice

The *hand* holds your tool, and follows one pointer. That pointer is *at work* while it's pressed and over the jelly. Touch has only been emulated, and a pen takes the mouse's path through the code.

Proved:
- A finger that lands, shifts or lifts beside the jelly doesn't move, press or release the hand, unless the hand was already following it.
- While one pointer is at work, no other moves, presses or releases the hand. Any other press on the jelly begins a stroke where it's made.
- A resting pointer that slides onto the jelly, while no other is at work, draws from where it last was.
- The hand is let go before it goes to another pointer, so a stroke never joins two of them.

Only tested:
- The page knows which places and paths are over the jelly. A finger that lands on the cloth or the rim doesn't make the child wait, and is remembered in case it slides in.
- A finger that has slid off the jelly gives way to any other pointer, and begins a new stroke if it then comes back. The arrows take the hand over in the same way, and stop at the walls.
- A second pointer that touches the jelly while the first is at work does nothing until it's lifted.
- A resting thumb changes nothing that a finger or a mouse draws. While it rests, a tap of up to 0.6 seconds presses a button, unless something is at work on the jelly.

### The page

The picture blends neighboring cells, so a color may reach about a cell into buffer. It has only been run on Chromium's software GPU, so its speed on a real one is unmeasured.

Only tested:
- The tests read the page's text, and pixels of the jelly, the tray, droppers, the probe, drops, ripples, buffer, foam and lumps.
- Every control is inside the window and clear of the others, with a touch screen or a mouse, at widths from 320 pixels up. That's tried on both sides of each change of style, and at every 60th width. Names that don't all fit above the tray scroll sideways.
- While the browser has no GPU, the world stands still, the tester reads nothing, and presses are forgotten.

## The code

It's all in site/src. The chemistry runs on the CPU, where it can be proved and counted, and the GPU draws it. Start with world.stet, whose promises are in world/promises.stet, and with app.stet, which runs the frames.

| Part | Files |
|-|-|
| The jelly | cell, tray, grid, grain, figures |
| A step of the world | world and its parts in world/, pace, hand, tool, chance |
| Drops, lumps and buffer | drop, lump, splash, brush |
| Fresh trays | recipes, drawings, garden_drawings, sea_drawings, stained_glass, shapes |
| Finding secrets | secrets, surround, finds, score |
| The child | child, errands |
| The tester | tester, reading, readout |
| Making a hunt | making, draft, stencil, hunt, names |
| Hiding and sending a hunt | hiding, reach, slivers, link, digits, sharing |
| From a pointer or a key to the hand | input, pointers, steering, taps, keys |
| The picture | scene, jelly, easel, colors, kitchen, surface, fizz, dropper, probe, layout |
| The page | app, session, address, screen, controls, notes, help |

A rule's tests are in the .tests file that's named for its code, so the child's are in child.tests, and those of fingers are in pointers.tests. Tests that open the page come last in each. The slow models are in model.tests and gestures.tests, and the helpers that tests share are in helpers/. Tests have to hold whatever the random choices are, so they look for a drawing or the child's dropper, and don't name its place.

The page uses Stet's look, icons, menus, tooltips, dialog, toasts and shortcuts, and its floating panel for the tester's reading. It leaves extra/undo, whose history is whole copies that a reload would lose, while a hunt's own list of strokes is kept anyway. The damaged link's message isn't a toast, since it has to go when its garden does. None of the other ready-made parts has a job here.
