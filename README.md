# Mice Made of Moss

Glacier mice are balls of moss that live loose on the ice. Each shades the patch under it into a pedestal, falls off, and turns a new side to the sun. In this page you tend six of them for five summers, which take about two minutes each. Keep them tumbling and they stay green, grow and split. Leave them alone and they grow lopsided, and the cracks take most of them.

    stet run --watch    # serves the page, and prints its address
    stet prove          # proves the rules
    stet test           # runs the tests, which need Chromium
    stet release        # writes the site to site/dist

It's written in Stet, whose pages are experimental. It has only been tried in Chromium.

## How to play

Choose a tool, and click the ice. An arrow shows where each mouse will fall if you do nothing, and turns red if that leads to a crack within six days. You can pause at any time, and still use the tools.

| Tool | Key | What it does |
|-|-|-|
| Dust | 1 | Melts the ice faster, which tips a mouse toward it. You carry ten pinches, and gather three a day. |
| Shade | 2 | Slows the melt, which props up that side, but moss under it can't grow. You have three. Click one to lift it. |
| Water | 3 | Drag to bend the stream. It undercuts pedestals, and wet moss grows faster. A crack swallows it. |
| Look | 4 | Picks a mouse for the close-up, and touches nothing. |

The numbers round the close-up are the support that's left on each side of that mouse's pedestal. Pressing one uses your tool there, which suits a keyboard or a phone. P plays or pauses, H hurries, and N goes to the next mouse.

**Travels** is a map of every trail, which you can wind back and save as a picture. **Notebook** lists every mouse, split and loss. The browser keeps your game.

## The rules, and what's proved

The rules are in site/src/rules. These are proved for every call that returns:

- **Only patches that face the light can grow.** In an hour of the glacier, no patch gets heavier or greener unless light reaches its ball and the sun is above that patch's own horizon. Where the sun is, which balls are in the shade, and that lit moss does grow are only tested.
- **A ball topples toward its least supported side, and only when its pedestal can't hold it.** In a ball's hour, it tumbles exactly when the melt leaves some side with less support than the ball needs. It then goes toward a side that has no more than any other, and otherwise it doesn't move. How much each side melts, how much a ball needs, how far it rolls, and that every ball gets its hour are only tested.
- **Every ball keeps its name.** No hour and no winter renames a mouse or drops one from the herd, even a lost one. No two share a name.
- **Any split records both pieces.** Each mouse after the founders has exactly one record, which names it and its parent, and never changes. The record has both weights, and they add up to what the parent weighed.
- **No mouse rolls off the field, or is lost without tumbling into a crack.** The outline of a crack is only tested.

All the rest is only tested: the tools, the forecast, the seasons, saving, and the figures and lists on the page. Tests read some pixels of the glacier, the close-up and the map, and the rest of the painting was checked by eye. The chimes are only tested to run, and nobody has listened to them.

## Where the brief was silent

- Of sides that are equally weak, a ball takes the first, going clockwise from north.
- A ball stops at a neighbor or the snowbank. If one is right beside it, it falls and turns over where it is.
- A ball of 220 g splits as it lands, if there's room beside it and one of the 76 names is free. The larger piece keeps the name.
- The sun never sets. The warm wind melts the side that it blows on, so the herd drifts into it together.
- Nothing moves or grows in winter. It clears the dust and the shades, and opens a crack near the herd if there's room, but never under a mouse.
- If two tabs are open, the one that saves takes over, and the other pauses and follows it. A save that can't be read gives way to a new herd.

## The code

In site/src, rules/ has the simulation, with no vars or views, paint/ draws it, and views/ has the markup. game.stet holds the glacier and its clock, keeper.stet the tool in hand, and picture.stet the frame loop.

The page uses Stet's look, icons, tabs, dialogs, toasts, tooltips and shortcuts, extra/data_table for the notebook, and extra/zoomable for the map. The glacier itself isn't in a zoomable, because a drag there bends the stream and a double click is two pinches of dust.
