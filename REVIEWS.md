# Reviews

## 2027-01-08, a second review, at d271689

This one looked where the review below didn't: at how strokes become ground, at the tools' advice, and at doing things twice. Four small bugs turned up, and each was seen in Chromium on the built page. The code is the same as at 5c05f1f, so the two bugs below still stand.

Points are on the 960 × 640 sheet. "The island" has seed 0 and one Coast through (100, 70), (860, 70), (860, 570) and (100, 570).

### Bugs

**1. Double-clicking an answer to "Replace …?" draws on the map.**

- Input: in a 1400 × 900 window, on the example with Ridge in hand, type the title "Harn". Choose New map, A blank island, and double-click Cancel. Then ask for a blank island again, double-click Replace it, and press Undo once.
- Right answer: Cancel leaves the map as it was, and the new island is blank. README.md says that one Undo brings the old map back.
- What it did: Cancel added a Ridge tap at (513, 395) to the old map, and Under lakes went from 1,515 to 1,628 km². Replace it gave an island with a mountain on it, and Undo took away only that. "Save the sketch and go on" does the same. Nothing says that a stroke was added, and it's kept with the sketch.

**2. In a lake that ridges hold, a loop can move no shore and get no explanation.**

- Input: on the example, widen Lake Wenara with Water through (561, 204), (641, 204), (641, 274) and (561, 274). Then draw an island with Coast through (586, 224), (616, 224), (616, 254) and (586, 254).
- Right answer: an island, or advice on why there's none. README.md says that Coast undoes drawn water, that the page "explains a loop that moves no shore", and that Coast's advice in such a lake points to Ridge.
- What it did: there's no island and no advice, and Under lakes stays at 1,788 km².
- Water is silent too. On the island, draw a Ridge ring of radius 100 round (480, 320), and then Water through (430, 270), (530, 270), (530, 370) and (430, 370). Not a pixel changes, and nothing is said. Yet a Ridge tap at (480, 320), which would have raised an island, now doesn't, and says "Draw a coast round it to bring it up".

**3. Dragging a region's name near the side of the sheet doesn't move it.**

- Input: on the example, name a region "The Great Western Ocean" at (40, 450). With Name, drag its lettering from (150, 450) to (250, 450).
- Right answer: the name moves east with the hand, where there's room. README.md says "drag it to move it".
- What it did: the map is the same to the pixel, with no message, though the sketch counts it as a move.

**4. Typing into a full name deletes its last letter.**

- Input: name a region "The Great and Terrible Sea of Lost Souls", which is 40 characters. Rename it, and press Home, x, Backspace and Enter.
- Right answer: the name keeps its ending. The Title field, with the same text, refuses the x.
- What it did: the name is now "The Great and Terrible Sea of Lost Soul", with no warning.

### For the owner to decide

- **Should a small pond bring a large lake with it?** On the island, draw Water through (552, 232), (568, 232), (568, 248) and (552, 248), which is about 33 km². Under lakes goes from 456 to 990 km², mostly in a separate Lake Galara that wasn't drawn. Of 135 such ponds across the island, 21 added over 150 km². On the example, none did.
- **Double-clicking Remove takes two names.** With the towns Ford and Highgate, double-click Remove Ford, and both go. Each takes an Undo, and in a long list you might not notice the second.
- **Clearing the site's data wipes an open map.** With unsaved strokes and names on the screen, the tab turns to the example at once. There's no notice, and Undo is empty.

### What was tried

- **In Chromium:** shortcuts behind dialogs and menus, in the title, with capitals and on a Russian layout. Composed Japanese input, also at the 40-character limit. Opening one file twice, the largest seed, and saving under odd titles. Lifting the pen off the map, and a right click during a stroke. Going Back after another tab drew, and blocked storage, which is reported. Land, and then water, over the whole sheet. Five window sizes: at 900 × 700 the Rain button sticks out, and the page scrolls sideways.
- **Making ground, by tests that weren't kept:** going over a ridge or a tap seven times never lowered it, in 60 places. Two Valley strokes let out over 90% of a ring's lake, in each of 12 directions. Of 199 islands drawn in drawn lakes, five were all or nearly all under water, which is bug 2. Up to 400 ridges or valleys on one line, or over the whole island, gave no panic and no ground over 9,000 m.
- The water's proved rules weren't tried again.

## 2027-01-08, at 5c05f1f

Points are on the 960 × 640 sheet. Two small bugs turned up, both in names. None was found in the water's rules.

### Bugs

**1. Renaming a town that another tab has moved makes a second town.**

- Input: on the example, mark the town "Ford" at (560, 410), and open a second tab. In the first, press Rename Ford and type "Oxford", leaving the box open. In the second, drag Ford to (625, 440) with Name. Go back to the first, and press Enter.
- Right answer: one town, Oxford, at (625, 440). README.md says that renaming keeps a name's pin and age, and only one town was ever marked.
- What it did: both tabs list two towns, and the sketch keeps both: Ford at (625, 440), and a new Oxford at (560, 410). If the box is left blank instead, it closes and Ford stays, though "a blank removes your name". Neither case gives a warning.

**2. A town that's midway between two cells goes to the eastern one.**

- Input: on the example, mark a town at (405, 194), which is equally near the cells at x = 403.5 and x = 406.5. Then press (573, 205) with Name, midway between dry land to the west and Lake Wenara to the east.
- Right answer: the town is at 2,451 m, as one at (404, 194) is, and the second press offers Town, as one at (572, 205) does. README.md gives a tie between "two cells that are equally near a press or a pin" to the more westerly.
- What it did: the list says 2,056 m, and the second press offers no Town. One in nine of the points on the example's land is such a tie, though 395 m is the worst difference.

### For the owner to decide

- **Should a lesser river's figures take in the lake?** On the island of seed 0 with a Coast through (100, 70), (860, 70), (860, 570) and (100, 570), draw Water through (250, 180), (700, 180), (700, 460) and (250, 460). Name the brook at (387, 187), which drains 54 km² at the shore. The list gives it 174 km and 4,517 km², more than any river in the table but the first. It names no river that it joins, though its water leaves by the Faliel. On the example, the stream at (708, 270) brings 268 km² and is listed with 1,298. That follows from README.md's rules, but you may quote these figures.
- **A sketch counts as saved even if its download never lands.** With downloads blocked, draw a ridge, choose Save, The sketch, and then New map. There's no file, nothing is asked, and only Undo has the old map.
- **Undo goes back 200 steps, and another tab's change empties it.** README.md says that it lasts until a reload. Of 205 taps with Ridge, five couldn't be undone. After New map and Replace it, one change in a second tab leaves no way back to the old map.
- **A name can land on the wrong map.** Press (592, 434) on the example and type "Harn". Choose New map in a second tab, and then press Enter in the first. The new map gets a waiting river named Harn.

### What was tried

- **In Chromium, on the built page:** the last ticket's drops, table and list. Names in several scripts, with emoji and markup, and at and over 40 characters. Saving and reopening, and files that were cut short, empty or out of range. Shortcuts, touch, two tabs, a full browser, and damaged saves of a few bytes and of 3 MB. A stroke took under 1 s with 2,000 ridges, 500 loops or 2,000 names, and 2.4 s with 1,000 ridges and valleys by turns.
- **The proved rules, by tests that weren't kept:** counts and the fewest steps across each lake on 1,000 maps, against a separate sum and search. Rims, dry streams and the greatest inlet on 500 maps, with 200 names. Nothing differed or panicked, and every made-up mountain was a peak that can be named.
- **Ruled lines,** on about 200 maps, over half of them with islands and spits in a wide lake. None strayed over 1.5 km from a straight way that was open. On the 80 or so where it was measured, none did more than graze a shore.
