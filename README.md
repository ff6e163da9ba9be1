# Mice Made of Moss

Glacier mice are balls of moss that live loose on the ice. Each shades the patch under it into a pedestal, falls off, and turns a new side to the sun. In this page you tend six of them for five summers, which take about two minutes each. Keep them tumbling and they stay green, grow and split. Leave them alone and many grow lopsided, and the cracks take most of them. Each summer sets three tasks, so there are 15 ribbons to win.

    stet run --watch    # serves the page, and prints its address
    stet prove          # proves the rules
    stet test           # runs the tests, which need Chromium
    stet release        # writes the site to site/dist

It's written in Stet, whose pages are experimental. It has only been tried in Chromium.

## How to play

Choose a tool, and click the ice. An arrow shows where each mouse will fall if you do nothing, and turns red if that leads to a crack within six days. A line joins each name to its mouse, and in a crowd the arrow is on the mouse itself. Clicking a name picks its mouse for the close-up, and does nothing else, whatever you hold. Clicking a ball picks it and uses the tool too, which is how you reach its north side. A double click on a name or a button never reaches the ice behind it. You can pause at any time, and still use the tools.

| Tool | Key | What it does |
|-|-|-|
| Dust | 1 | Melts the ice faster, which tips a mouse toward it. You carry ten pinches, and gather three a day. |
| Shade | 2 | Slows the melt, which props up that side, but moss under it can't grow. You have three. Click one to lift it. |
| Water | 3 | Click or drag to bend the stream. It undercuts pedestals, and wet moss grows faster. A crack swallows it. |
| Look | 4 | Picks a mouse for the close-up, and touches nothing. |

On a touch screen, a swipe up or down always scrolls the page, and two fingers zoom it, whatever you hold. To bend the stream, tap, or set off sideways. After that your finger can lead it any way.

The numbers round the close-up are the support that's left on each side of that mouse's pedestal. The gold one is the weakest now, which needn't be the one that gives way, and a green ring marks the advised side. Pressing one uses your tool there, which suits a keyboard or a phone. P plays or pauses, H hurries, and N goes to the next mouse. To reach any other spot, Tab to the glacier, move the dotted ring with the arrow keys, and press Enter.

**Travels** is a map of every trail, which you can wind back and save as a picture. **Notebook** lists every mouse, split, loss and ribbon. The browser keeps your game, which is saved each day, at each tumble or ribbon, and when you pause, use a tool or choose a name.

On the map, no name covers another, or the mark where a trail ends, on any day or in the saved picture. A name stands just above its mark, or else a line joins the two. There's always room for 32 mice, counting the lost, though if very wide names crowd the sheet, they're all squeezed. Beyond 32 it works the same way for as long as there's room, which with ordinary names is all the way to 76. A name that finds none is written just above its mark, over whatever is there.

## Tasks, ribbons and advice

As each summer begins, three different mice on the ice get a task, in this order, while there are mice left. They're compared by the figures that the close-up shows, and a tie goes to the first in the herd's list. The tasks are shown under the tools, where pressing one watches its mouse, and those mice are marked in violet.

| Task | Goes to | It's met | What helps |
|-|-|-|-|
| Round off | the least round | if it ends the summer 15 points rounder than it began, or at 70%, whichever is lower | Dust, on the advised side |
| Fatten | the lightest of the rest | in the first hour that ends with it 50 g heavier than it began, counting the pieces that it shed this summer at their weight when they broke off | Water |
| Sit still | the greenest of the rest | after 8 days in a row of this summer with no tumble and no hour with its middle under a shade. Each later summer asks one more day | Shades, beside it |

- Roundness is the thinnest patch's weight as a percentage of the thickest's, rounded down.
- After a split, the task stays with the name. It fails if its mouse is lost, or the summer ends, before it's met. A loss in that very hour comes first.
- A ribbon is given exactly when its task is met, once, to that task's mouse. It's never taken back or moved.
- The last report gives the ribbons out of 15, a title that rises at 5, 10 and 15, and the best total of any game that has ended in this browser. "New herd" keeps that best.
- Tasks, ribbons and advice change nothing on the ice.
- The close-up advises the side toward which one tumble would leave the thinnest patch facing most nearly straight up. It never points where tumbling now would end in a crack, and says so if that leaves no side. Ties go clockwise from north.
- A save from before there were tasks opens with its herd unchanged, and gets them from its next summer.
- A reopened game watches the first mouse on the ice, if there is one.

## Naming a piece

The close-up of any mouse on the ice has a box, "Name its next piece". Type a name and press Enter, or the button beside it, at any time. The next piece that splits from that mouse is born with the name, which uses the choice up. Any other piece gets the first name on the glacier's list that's free.

- Spaces at either end are dropped, and the rest is shown as it was typed. More than 12 characters are refused, with the reason, and any earlier choice stays.
- So is a name with a character that draws nothing, other than a space or a part of an emoji, and one with more than four accents on a letter. A save that already has such a name opens with it, and if it's waiting, the piece still gets it.
- Letters from different alphabets that only look alike are allowed, so "Plover" with a Cyrillic "о" can still pass for Plover. So can a name that differs only in its kind of space, or in how its emoji are joined or styled.
- A new choice replaces the old one, and an empty one clears it.
- Each mouse has its own choice. It waits through winters, and lapses if the mouse is lost.
- Choices are saved with the game. An older save has none, and nor does a new herd.
- Typing in the box sets off none of the game's keys.
- A chosen name goes only to the next piece of the mouse that it was chosen for. So the list passes over a name while it's waiting.
- No two mice share a name. So a name is refused if a mouse has it, even a lost one, or if it's waiting for another mouse's piece.
- Choosing names changes nothing but names. So a herd stops splitting at 76 mice, counting the lost, however many of the list's 76 names are left. If all that are left are waiting, the list starts again with a number, as in "Wren 2".

## The rules, and what's proved

The rules are in site/src/rules. These are proved for any game, however large its herd, apart from what's marked as only tested. The proofs don't show that a step always finishes, or that the page passes on the right click and shows the right answer.

**The mice**

- **Only an hour of summer changes a mouse.** No tool and no winter does, and choosing a name changes only that choice.
- **Only patches that face the light can grow.** A patch gets heavier or greener only if the sun is above its own horizon, and no shade is over its ball's middle. A split adds no moss. Out of the shade, a patch that's within 60° of the sun does grow. Where the sun is, and how fast moss grows, are only tested.
- **A ball topples toward its least supported side, and only when its pedestal can't hold it.** It tumbles in the hour that any side has too little support left, and starts again on flat ice. Until then it doesn't move or turn, and every side loses support each hour. How much melts, how much support a ball needs, and how far it rolls are only tested.
- **No roll ends inside another ball.** Neighbors can grow into each other, but a roll never leaves them overlapping and closer than they were. That a ball can't pass through a neighbor on its way, and that a new piece lands clear of the others, are only tested.
- **Every ball keeps its name, and its trail.** No mouse is renamed or dropped from the herd, and no two share a name. A trail only gains tumbles at its end, and a lost mouse never changes.
- **Any split records both pieces.** Each mouse after the founders has one record, which never changes. It gives the parent, the piece and their weights, which add up to the whole. The larger keeps the name. Only a ball of 220 g or more splits, in the hour that it lands. That it does split then, if there's room and the herd is under 76, is only tested.
- **Every mouse is inside the snowbank, and is lost exactly if it lies in a crack.** Only a tumble loses a mouse, and no roll passes over a crack. Cracks never move or close, and a winter's new one keeps 13 cm from the middle of each mouse on the ice. That's measured due north and south, or past its ends, so on a slant it can be as near as about 10 cm. A crack's outline, how that distance is measured, and that a winter does open one are only tested.

**Tasks, ribbons and advice**

- **Each summer's tasks go to the right mice,** with the targets in the table above. There are three, for different mice on the ice, unless the mice run out.
- **A ribbon is given exactly when its task is met, and is never taken back or moved.** A mouse that's lost in that hour gets none. A sitter's count goes up by one each hour, or back to 0 after a tumble or a shade over its middle. No task is dropped, or passed to another mouse.
- **Tasks, ribbons and advice change nothing on the ice.** An hour, a thaw, and a tool that isn't refused each leave the glacier just as they would with no tasks. That a task never gets a tool refused is only tested.
- **Advice never points where tumbling now would end in a crack,** and there's advice whenever some side is safe. It can stop being safe once the mouse grows or a neighbor moves. That it's the best side for rounding off is only tested.

**Names**

- **A chosen name goes only to the next piece of the mouse that it was chosen for.** It waits until that mouse splits or is lost, or you change it. The piece is born with that name, and no choice of its own. Which name any other piece gets is only tested.
- **A name is refused exactly if it's too long, taken, waiting for another piece, or found to have an invisible character or too many accents,** and then nothing changes. Otherwise it becomes the mouse's choice, without the spaces at its ends, or clears the choice if it's empty. Finding those characters and accents, what counts as one character or as the same name, and that you're told of a refusal and why, are only tested.
- **Choosing names changes nothing but names.** The same glacier, tended the same way, has the same tumbles, splits, losses, cracks, tasks and ribbons, whatever names are chosen.

**The map**

- **A name that's given a place on the map is on the sheet, and covers no mark and no other such name.** That 32 names always find a place, that it's large enough, and that the page measures them and paints them there, with their lines, are only tested.

**Keeping your herd**

- **"New herd" only leaves the old one after a yes.** This rests on Stet's model of a page, which is experimental. That no other control replaces the herd, and that a good save is reopened, are only tested. Another tab's save replaces the herd without asking, and a save that's refused gives way to a new herd without a word.
- **Play never makes a game that a save's checks would refuse.** A save is checked each time it's read. It's refused if it has no mice, two share a name, a waiting name is empty, too long or in use, a split has no record, a mouse is in a crack but not lost, a figure is out of range, or a task doesn't fit its herd or its summer. One that passes is believed, even if its story is made up. That the page can play it is only tested.

Several rules rest on how wide, round and green a ball is, and on how a tumble turns its patches. Those are only tested.

So is all the rest: what the tools do, the weather, the forecast, the end of the game, saving, the ribbon total, the title and the best total, the rest of the map, where names and arrows go on the glacier, what a press is meant for, and the figures and lists on the page. Tests read some pixels of the glacier, the close-up and the map, and the rest of the painting was checked by eye. The chimes are only tested to run, and nobody has listened to them.

## Where the brief was silent

- Of sides that are equally weak, a ball takes the first, going clockwise from north.
- A ball stops at a neighbor or the snowbank. If one is right beside it, it falls and turns over where it is.
- A ball of 220 g splits as it lands, if there's room beside it and the herd has had fewer than 76 mice. The larger piece keeps the name.
- A new piece may land on the far side of a crack from its parent.
- Growing balls don't push each other apart, since only a tumble moves a ball. So neighbors can grow into each other.
- The map shows today's stream, however far it's wound back.
- Fattening is judged to the milligram, and its progress is shown rounded down. The weight to reach drops when a piece is shed.
- A shade that's set and lifted again while the game is paused doesn't restart a sitter's count, since no hour was shaded.
- Of patches that are equally thin, the advice goes by the first. It's for a tumble now, so it can change as the mouse grows or its neighbors move.
- An older save that's in its last summer gets no tasks, and says that they begin with the next herd.
- The titles are Ice Wanderer, Moss Minder, Herd Warden and Keeper of the Glacier.
- A name goes in the nearest place that's clear of the herd. If a huge herd leaves none, names overlap, with the watched mouse's on top.
- A character is what a reader would count as one, so a letter with its accents is one, and so is an emoji. "pip" and "Pip" are different names, but it doesn't matter how an accent was typed.
- Invisible characters include a tab inside a name, the joiners that Persian and some Indian alphabets use, and codes that Unicode 17 hasn't assigned, apart from those kept for emoji. An accent that's built into a letter counts toward its four, and vowel signs that stand beside a letter have four of their own.
- A name of unusually wide letters is squeezed on the glacier and the map, and wraps in the notebook.
- The box stays when the game is over or the herd is full, though no piece will come.
- Crack warnings never lie over the glacier. They have a strip of their own, with room for two, which is there even when it's empty. It's beside the tabs, or under the glacier on a phone or in a narrow window.
- The sun never sets. The warm wind melts the side that it blows on, so the herd drifts into it together.
- Nothing moves or grows in winter. It clears the dust and the shades, and opens a crack near the herd if there's room, but never under a mouse.
- If two tabs are open, the one that saves takes over, and the other pauses and follows it. A save that can't be read gives way to a new herd.

## The code

In site/src, rules/ has the simulation, with no vars or views, and rules/proofs/ its lemmas, and the proof that names change nothing else. paint/ draws it, and views/ has the markup. rules/contest.stet joins the glacier to its tasks, which the glacier knows nothing of. game.stet holds that and the clock, keeper.stet the tool in hand, presses.stet what a press is meant for, and picture.stet the frame loop.

The page uses Stet's look, icons, tabs, dialogs, toasts, tooltips and shortcuts, extra/data_table for the notebook, and extra/zoomable for the map. The glacier itself isn't in a zoomable, because a drag there bends the stream and a double click is two pinches of dust.
