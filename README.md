# Red Cabbage Garden

A tray of red cabbage jelly, drawn in the browser by WebGPU. Lemon juice turns it pink, and soapy water turns it blue, green and yellow. Drops open like flowers along the jelly's veins, and where the two kinds meet they cancel in a line of fizz. Drawings in invisible buffer stand out as purple islands until they've soaked up all that they can. Then they melt away, and the other liquid brings them back.

    stet run     # serves it at http://127.0.0.1:8080, for a browser that has WebGPU
    stet test    # runs the tests, which need Chromium
    stet prove   # proves the rules

## What you can do
- **Drip** lemon juice or soapy water. Tap for a drop, or hold or drag for more.
- **Draw in buffer,** which glistens for three seconds and then dries clear. Drip inside a closed shape to color it in.
- **Lay a lemon slice or a bar of soap.** Each dissolves over 40 seconds, and pushes at a border all that time. A 17th takes the oldest away.
- **Pour a fresh tray:** a garden or a sea with six secret drawings to find, a stained glass window to color in, or plain jelly.
- **Watch.** A child takes a turn when you've stopped for ten seconds, unless you switch off "Play by itself". After three minutes on a tray that you haven't touched, it pours the next.

The figures under the tray count the acid and alkali in the jelly, in drops. Press `?` for the keys.

## Its rules
The jelly is a grid of about 38,000 cells, whose contents are whole numbers. These rules are **proved**, in site/src/cell.stet and tray.stet. No other code can write a cell, so they hold whatever the tools or the child do.

- **Acid and alkali cancel one for one.** Each unit that went into the tray is still there, or has made salt with exactly one unit of the other kind.
- **Their difference over the whole tray changes only when something is added,** and then by exactly the amount that went in. Spreading doesn't change it, and nor does painting buffer. A dose goes in whole, unless its cell reaches full strength first.
- **A buffered cell has no tint until its capacity is used up,** and after that its tint is just the excess. A cell's tint is the number that its color is drawn from. Pouring and spreading never change a capacity, and painting never lowers one.
- **Two cells that trade only even out.** Neither tint overshoots, a clear difference always moves something, and nothing passes between two purple cells.
- The totals behind the page's figures are the true sums over the cells.

These are **only tested**:
- Which cells trade with which: that a drop spreads evenly and stays inside the walls, and that borders advance, stall and retreat.
- Which cells a tool reaches, and that nothing is added once the drops have landed and the lumps have gone.
- When a secret counts as found, where bubbles rise, and what the child does.
- Everything that's drawn or written. Tests read pixels of the jelly, the tray, droppers, drops, ripples, wet and dry buffer, foam and lumps, and read the page's text. The picture blends neighboring cells, so a color may reach about a cell into buffer.

It has only been run on Chromium's software GPU, so its speed on a real one is unmeasured.

## Where the brief was silent
- Buffer stays where it's painted, and slows liquid that seeps through it. It holds what it soaks up until the other liquid cancels that.
- Buffer that's painted on colored jelly soaks up the color, so it's only invisible on purple. Painting a cell twice doesn't make it stronger.
- Bare jelly is a very weak buffer too, which gives each color a sharp edge.
- A lump adds its liquid as it dissolves, so the difference moves while one lies on the tray.
- A tray takes its shape from the window when it's poured, and keeps it. Nothing is saved.

## The code
It's all in site/src. The chemistry runs on the CPU, where it can be proved and counted, and the GPU draws it.

| Part | Files |
|-|-|
| The rules | cell, tray |
| What happens on the tray | world, hand, tool, splash, grain, child, errands, chance |
| Fresh trays | recipes, secrets, garden_drawings, sea_drawings, stained_glass, shapes |
| Things that move and are drawn | dropper, lump, fizz, surface |
| The picture | scene, jelly, colors, kitchen, layout |
| The page | app, controls, input, keys, notes, help |

The page uses Stet's look, icons, menus, tooltips, dialog and shortcuts. None of the other ready-made parts has a job here.
