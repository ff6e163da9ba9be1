# Reviews

## 2027-01-08, of f2731bd

I found five bugs, all in what the page shows or how it takes a click or a key. I found none in the rules, and no way to lose a good save.

**What I tried,** in Chromium, at widths from 320 to 1366:
- A whole game with chosen names, and a reload in each summer. But for its names, it ended with just the save that the rules give outside the page.
- Odd names: emoji, flags, Hebrew, a loose accent, control characters, and one typed through an input method during play.
- Two tabs, a frozen tab, going Back after another tab had played, full storage, and a save cut short.
- Keys in dialogs, a drag that ends off the glacier, "New herd" and the best total, and herds of 32 and 76.
- Outside the page, the forecast in 30 games, and the advice just before each loss in 1,000. Both held.

"Seed 21 at hour 1968" means `Glacier(21)` after that many rounds of `thaw()` and `pass_hour()`, with no tending. `open_on` in scenes.tests opens the page on it.

### Bugs, worst first

1. **Clicking a name also uses the tool on the ice behind it, which can doom a mouse.**
   - Input: seed 21 at hour 0, at 1280 x 800, with Dust in hand, as it is when the page opens. Click the name "Dumpling", which is `click_ice(tab, 1007, 581)`.
   - Right answer: Dumpling is watched, and the ice is as it was. README.md says that clicking a name "picks it for the close-up". A name lies wherever there's room, so the ice behind it isn't what was aimed at.
   - What it did: it watched Dumpling, spent a pinch that can't be taken back, and warned "Fennel will roll into a crack in 4 days". There was no warning before. Of seeds 0 to 39, four begin with a name that dooms a mouse like this. In another game, clicking a name set a shade, or moved the stream 35 cm. On a phone, pressing a name at the north edge, as in the ticket's case 8, also says "That's off the bare ice."
2. **In a window a little wider than a phone's layout, warnings still hide the north edge, and block clicks there.**
   - Input: seed 21 at hour 1968, at 900 x 700 or 960 x 1000, with Look in hand. Watch Gorse, and then click Plover's name, at the north edge.
   - Right answer: Plover and its name can be seen, and the click watches it. The ticket asks that of a phone, and README.md says that a narrow window has warnings under the glacier.
   - What it did: the warnings took two rows. At 900 they covered most of Plover's name and the top of Plover. At 960 the name was in plain sight beside them. At both, the click did nothing. They took two rows at each width tried from 896 to 980, and also at 1366 x 650 and 1024 x 768 once Ivy was called "Little Mossy".
3. **The map paints names over each other, so a mouse can be missing from it.**
   - Input: seed 1 at hour 2880, which has ten mice. Open Travels.
   - Right answer: all ten names can be read. The map is what the game leaves you with, and README.md lets names overlap only in a huge herd.
   - What it did: Dill's name and cross are hidden under Rowan's, who fell at the same spot. In seed 37, Sedge, Acorn, Ivy and Bramble make one blot, and Whin's name covers most of Sorrel's mark. Of seeds 0 to 39, 18 end with two mice less than 35 mm apart across the map and 12 mm down it, which is less than a name takes.
4. **If a mouse is lost while I'm naming its piece, the rest of the name sets off the game's keys.**
   - Input: seed 21 at hour 1968. Watch Ivy, press Hurry and Play, and type "S" in the box. Go on with "nap 3" as Ivy falls, on day 15.
   - Right answer: the box goes, and nothing else changes. The ticket lets me type while playing, and says that it "sets off none of the game's keys".
   - What it did: it watched Plover, paused the game and swapped Dust for Water.
5. **At 1280 x 800, the notebook cuts off its last column once it has 16 mice.**
   - Input: any herd of 16 or more, counting the lost, in a browser whose scroll bars take up room. Open Notebook. Most games that I tended got that large.
   - Right answer: the headings and figures are whole, as the ticket asks at that size.
   - What it did: the scroll bar cuts the end off "Ribbons", and half of each figure under it, until the table is scrolled sideways.

### For the owner to decide

- **A save that can't be read gives way to a new herd without a word.** README.md says so. With a save cut short, the page welcomed me as a newcomer. The old text is kept under "moss.unread", but the page never offers it. Should it say that a herd was lost?
- **Advice can go stale before the mouse falls.** It's for a tumble now, as the ticket asked, but dust takes hours or days. In 8 of 200 untended games, a mouse was lost toward a side that had been advised since its last tumble. In seed 54, Orris is advised south at hour 1568, and is lost that way at 1571. Should the advice leave a margin?
- **A name can be invisible, or look just like another.** A pasted zero-width space is taken as a name, and so is "Wren" with one after it, though there's a Wren. A letter with 3,000 accents counts as one, and paints a line up the page. Should these be refused?
- **A toast covers the list of mice at 1280 x 800.** As a summer ended with a ribbon, it took the clicks on five of the seven names, so the name box stayed on the mouse from before.
- **Dragging the stream is slow in the largest herd.** With 76 mice set up by hand, each move took about a third of a second under `stet run`. The largest herd that I grew had 32.

## 2027-01-08, a second look, of 7d4850e

I found three more bugs: two in how the page takes a swipe or a click, and a small one in the rules. I found no way to lose a save. The code hasn't changed since the review above, so I didn't try its five again.

**What I tried,** in Chromium, on the site that `stet release` writes:
- 60 saves that were written by the rules of four earlier versions, back to the first. Each opened with its whole herd.
- A summer on the largest seed, which ended with just the save that the rules give outside the page.
- An emulated phone with touch, upright and sideways. At widths from 320 to 1100, a longer date or weather report never moved the ice.
- Double clicks, a held key, keys after the focused button has gone, tooltips over the ring, and changing screens 30 times.
- Sorting the notebook with names such as "007" and "éclair", saving the map, and storage that's blocked, which the page does report.
- Outside the page, each winter's crack in 100 games, whether the advised side can be dusted in 20, and where names go in 5.

Seeds and hours mean what they do above, and these games have their tasks from `Contest.begin`.

### Bugs, worst first

1. **On a phone that's held sideways, Water can leave me stuck on the glacier, and trying to scroll away can doom a mouse.**
   - Input: seed 21 at hour 1968, on a touch screen of 844 x 390. Scroll down to the tools, press Water, and flick back up to the herd, so that the page rests about 290 down. Swipe up the middle of the screen to get back to the tools, and then down it to reach Play.
   - Right answer: I can still get to the tools and to Play or Pause, and the stream moves only when I mean it to. README.md offers the game on a phone, and says "You can pause at any time".
   - What it did: the glacier filled the screen, with no control in sight, and the page didn't scroll. The first swipe moved the stream 51 cm. After the second, Willow was bound for a crack in 3 days, which it hadn't been, and the warning was off the screen. Swipes in the thin margins at the left and right didn't scroll either, and bent the stream again. With Dust in hand, swipes scroll and change nothing.
2. **With Water in hand, a double click on "Begin summer 2" also bends the stream.**
   - Input: seed 21 at hour 576, at 1280 x 800. Press Water, and double-click "Begin summer 2", with 80 or 200 ms between the clicks.
   - Right answer: the summer begins, and the stream is where I left it, since I aimed only at the button. That's what happens with Dust or Shade in hand.
   - What it did: the stream moved 35 cm, to the ice behind the button, and the change was saved. A double click on "Leave them" likewise moved the new herd's stream, by a meter.
3. **A winter's crack can open nearer to a mouse than README.md allows.**
   - Input: seed 20 at hour 576. Press "Begin summer 2".
   - Right answer: the new crack "keeps 13 cm from the middle of each mouse on the ice". README.md lists that as proved, though it says that how the distance is measured is only tested.
   - What it did: Iris is at (516, 613), and the new crack is open at (571, 527), which is 10.2 cm away. In 46 of seeds 0 to 99, some winter's crack was under 13 cm from a mouse, and this was the nearest. It does little harm: in those 100 games, no mouse fell into a new crack in its first six hours.

### For the owner to decide

- **The advice can point into the snowbank, where dust is refused.** In seed 16 at hour 1056, Olive's close-up says "tip it north", and pressing the green ring with Dust says "That's off the bare ice." In 20 untended games, dust on the advised side would have been refused for 4% of the advice that I sampled, on the snow or over a crack. Should it advise only a side that can be dusted?
- **A mouse can be lost as a summer begins, with no time to act.** In seed 16 at hour 576, the winter's report has no warning, and "Begin summer 2" starts the clock at once. Plover falls in the second hour, under half a second later. Should the report carry the warnings over, or the summer begin paused?
- **Space uses the tool.** After a click on the ice, Space spends another pinch where the pointer is. README.md and the field guide name only Enter, and a player may well press Space to pause. Should it do that?
