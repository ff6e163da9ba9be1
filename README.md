# Mice Made of Moss

Glacier mice are balls of moss that live loose on the ice. Each shades the patch under it into a pedestal, falls off, and turns a new side to the sun. In this game you tend six of them for five summers of about two minutes each. Keep them tumbling and they stay green, grow and split. Leave them alone and many grow lopsided, and the cracks take most of them.

## Getting started

The game is a web page written in Stet, whose pages are experimental. It has only been tried in Chromium, which its tests need too.

    stet run --watch    # serves the page, and prints its address
    stet prove          # proves the rules
    stet test           # runs the tests
    stet release        # writes the site to site/dist

Open that address, and try a first turn. The game starts paused, with Dust in hand.

1. The close-up says which way its mouse will topple. Press one of the eight numbers round it. Dust goes from 10 to 9, and the mouse will almost always topple toward that side now.
2. Type `Mo` in "Name its next piece", and press Enter. The page says "Its next piece will be Mo."
3. Press "Begin the summer", and watch the mouse tumble.

## How to play

Choose a tool, and click the ice, or a number round the close-up. You can pause at any time, and still use the tools.

| Tool | Key | What it does |
|-|-|-|
| Dust | 1 | It melts the ice faster, which tips a mouse toward it. You carry ten pinches, and gather three a day. |
| Shade | 2 | It slows the melt, which props up that side, but moss under it can't grow. You have three. Click one to lift it. |
| Water | 3 | Click or drag to bend the stream, which undercuts pedestals and speeds up growth. A crack swallows it. |
| Look | 4 | It picks a mouse for the close-up, and touches nothing. |

- An arrow shows where each mouse will fall if you do nothing, and turns red if that leads to a crack within six days. In a crowd, it's on the mouse itself.
- Crack warnings never cover the glacier. Their strip always has room for two, beside the tabs, or under the glacier in a narrow window.
- The numbers round the close-up are the support left on each side. The gold one is the weakest now, though another may give way first, and a green ring marks the advised side.
- Clicking a name only picks its mouse for the close-up. Clicking a ball uses the tool too, which is how you reach its north side. A double click on a name or a button never reaches the ice.
- P plays or pauses, H hurries, and N goes to the next mouse. To reach any spot, Tab to the glacier, move the ring with the arrow keys, and press Enter.
- On a touch screen, a swipe up or down always scrolls, and two fingers zoom. To bend the stream, tap, or set off sideways and then go any way.
- Travels is a map of every trail, which you can wind back and save as a picture. Notebook lists every mouse, split, loss and ribbon.

## The rules

**A rule in bold is proved,** for any game and a herd of any size. The others are only tested, and the next section says where the proofs stop.

### The mice

- **Only an hour of summer changes a mouse, apart from the choice of a name for its next piece.** Winter clears the dust and the shades.
- **A patch of moss gets heavier or greener only if it faces the sun and no shade is over its ball's middle. Out of the shade, one within 60° of the sun does grow.** The sun never sets.
- **Every side of a pedestal loses support each hour, and its ball doesn't move or turn until one has too little. It then topples toward the weakest, with ties going clockwise from north, and starts again on flat ice.** The warm wind melts the side that it blows on, so the herd drifts into it together.
- **Every mouse stays inside the snowbank, and no roll leaves two overlapping and closer than they were.** A ball stops at a neighbor or the snowbank, and turns over on the spot if one is right beside it. Neighbors can grow into each other.
- **A mouse is lost exactly if it lies in a crack, which takes a tumble, and no roll passes over one. A trail only gains tumbles at its end, a lost mouse never changes, and none is dropped from the herd.**
- **Cracks never move or close, and a winter's new one keeps 13 cm from the middle of each mouse on the ice.** That's measured due north and south, or past its ends, so on a slant it can be about 10 cm. Each winter opens one near the herd, if there's room.
- **Only a ball of 220 g or more splits, in the hour that it lands, and that neither adds nor loses moss. Each split has one lasting record of both pieces and their weights, and the larger keeps the name.** It does split then if there's room beside it, until the herd has had 76 mice, whatever their names. The piece lands clear of the others, though perhaps across a crack.

### Tasks, ribbons and advice

**As each summer begins, three different mice on the ice get the tasks and targets below, in order, unless the mice run out. They're compared by the close-up's figures, and a tie goes to the first in the herd.** Those mice are marked in violet. The tasks are shown under the tools, where pressing one watches its mouse.

| Task | It goes to | It's met | What helps |
|-|-|-|-|
| Round off | the least round | if it ends the summer 15 points rounder, or at 70%, whichever is lower | Dust, on the advised side |
| Fatten | the lightest of the rest | once an hour ends with it 50 g heavier, to the milligram, counting this summer's pieces at their weight when they broke off | Water |
| Sit still | the greenest of the rest | after 8 days in a row of this summer with no tumble and no hour with its middle shaded, and one more day each later summer | Shades, beside it |

- Roundness is the thinnest patch's weight as a percentage of the thickest's. It's rounded down, as is the progress in fattening, and the weight to reach drops when a piece is shed.
- **A ribbon is given once, exactly when its task is met, and is never taken back or moved. A task stays with its mouse through a split, and fails if the summer ends first, or the mouse is lost before or in that hour.** A shade that's set and lifted during a pause doesn't restart a sitter's count.
- The last report gives the ribbons out of 15, and the best total of any game that has ended in this browser. Your title rises from Ice Wanderer to Moss Minder at 5, Herd Warden at 10, and Keeper of the Glacier at 15.
- The close-up advises the tumble that would turn the thinnest patch most nearly straight up. Ties go to the first patch, and clockwise from north. **It never points where tumbling now would end in a crack, and there's advice whenever some side is safe.** Otherwise it says so. Advice can go stale as the mouse grows or a neighbor moves.
- **Tasks, ribbons and advice change nothing on the ice.**

### Names

Any mouse on the ice has the box "Name its next piece", even when the herd is full or the game is over. Type a name at any time, and press Enter or the button beside it. Typing there sets off none of the game's keys.

- **No mouse is ever renamed, no two share a name, and choosing names changes nothing but names.**
- **Each mouse has its own choice, which is kept as typed, without the spaces at its ends. A new one replaces it, and an empty one clears it. It waits, even through winters, until that mouse is lost or splits, and only that piece gets the name. A piece is born with no choice of its own.**
- Any other piece gets the first of the glacier's 76 names that's neither taken nor waiting. If none is left, the list starts again with a number, as in "Wren 2".
- **A name is refused exactly if it has over 12 characters, a mouse has it (even a lost one), it's waiting for another piece, or it's found to have an invisible character or over four accents on a letter. A refusal changes nothing.** The page gives the reason.
- A character is what a reader would count as one, such as an emoji, or a letter with its accents. An accent that's built into a letter counts toward its four, and vowel signs beside a letter have four of their own.
- Spaces and the parts of an emoji don't count as invisible. A tab inside a name does, as do the joiners of Persian and some Indian alphabets, and codes that Unicode 17 hasn't assigned or kept for emoji.
- "pip" and "Pip" are different names, but it doesn't matter how an accent was typed. A name can still pass for another by a look-alike letter, such as a Cyrillic "о", by its kind of space, or by how its emoji are joined or styled.
- On the glacier, a name goes in the nearest place that's clear of the herd, with a line to its mouse. If there's none, names overlap, with the watched mouse's on top. A name of very wide letters is squeezed there and on the map, and wraps in the notebook.

### The map

- **A name that finds a place is on the sheet, and covers no trail's end mark and no other such name.** That goes for every day, and for the saved picture. It stands just above its mark, or else a line joins the two.
- There's always room for 32 names, counting the lost, though very wide ones get them all squeezed, and ordinary names fit up to 76. One that finds no place is written just above its mark, over whatever is there.
- The map shows today's stream, however far it's wound back.

### Saving

- The browser saves the game, with its choices of names, each day, at each tumble or ribbon, and when you pause, use a tool or choose a name. A reopened game watches the first mouse on the ice.
- **"New herd" only leaves the old one after a yes.** It keeps your best total, but no choices. If another tab saves, this one pauses and follows it without asking.
- A save is refused if it has no mice, two share a name, a waiting name is empty, too long or in use, a split has no record, a mouse is in a crack but not lost, a figure is out of range, or a task doesn't fit. **Play never makes such a game.** A refused or unreadable save gives way to a new herd without a word, and any other is believed.
- An older save opens unchanged. If it has no tasks, they begin with its next summer, or after the last with the next herd. Its names stay, even with invisible characters or too many accents, and a waiting one still goes to its piece.

## What's proved, and what's only tested

The rules in bold are proved, but they rest on these parts, which are only tested:

- The tests alone check where the sun is, how fast moss grows and ice melts, how much support a ball needs, how far it rolls and how it turns, and how wide, round and green it is.
- They alone check a crack's outline and the distance from it, that a ball can't pass through a neighbor on its way, that a task never gets a tool refused, and that the page can play any save that it accepts.
- They alone check how a name's characters and accents are found and counted, when two names are the same, and that the map measures its names and paints them in their places.

The proofs don't show that a step always finishes, or that the page passes on the right click and shows the right answer. The one about "New herd" rests on Stet's experimental model of a page, and that no other control replaces the herd is only tested.

Tests read the page's figures and lists, and some pixels of its pictures. The rest of the painting was checked by eye. The chimes are only tested to run, and nobody has listened to them.

## Known limits

- Space uses the tool, as Enter does.
- The advice can point at a side where dust is refused.
- A summer begins playing at once, so a mouse can fall in its first hours.
- If a mouse is lost while you're naming its piece, the rest of your typing sets off the game's keys.
- The notebook's table can need scrolling sideways, the page overflows a little at 320 wide, and a toast can cover the list of mice.
- Dragging the stream is slow in a large herd.

## The code

Everything is in site/src.

- rules/ has the simulation and its claims, with no vars or views. contest.stet joins the glacier to its tasks, and names.stet has the rules for names.
- rules/proofs/ has the lemmas. The longest proof is in names_change_nothing/, and starts in contest.stet there.
- game.stet holds the game and its clock, and keeper.stet the tool in hand. presses.stet and water.stet follow the pointer, and commands.stet the keys.
- picture.stet runs the frames, paint/ draws them, and views/ has the markup.
- helpers/ has what the tests share.

The page uses Stet's look, icons, tabs, dialogs, toasts, tooltips and shortcuts, extra/data_table for the notebook, and extra/zoomable for the map. The glacier isn't in a zoomable, because a drag there bends the stream and a double click is two pinches of dust.
