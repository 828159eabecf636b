# Reviews

## 2027-01-08, at 5c05f1f

Points are on the 960 × 640 sheet. Two small bugs turned up, both in names. None was found in the water's rules.

### Bugs

**1. Renaming a town that another tab has moved makes a second town.**

- Input: on the example, mark the town "Ford" at (560, 410), and open a second tab. In the first, press Rename Ford and type "Oxford", leaving the box open. In the second, drag Ford to (625, 440) with Name. Go back to the first, and press Enter.
- Right answer: one town, Oxford, at (625, 440). README.md says that renaming keeps a name's pin and age, and only one town was ever marked.
- What it did: both tabs list two towns, and the sketch keeps both: Ford at (625, 440), and a new Oxford at (560, 410). If the box is left blank instead, it closes and Ford stays, though "a blank removes your name". Neither case gives a warning.

**2. A town that's midway between two cells goes to the eastern one.**

- Input: on the example, mark a town at (405, 194), which is equally near the cells at x = 403.5 and x = 406.5. Then press (573, 205) with Name, midway between dry land to the west and Lake Wenara to the east.
- Right answer: the town is at 2,451 m, as one at (404, 194) is, and the second press offers Town, as one at (572, 205) does. README.md gives a tie between "two cells that are equally near a press or a pin" to the more westerly.
- What it did: the list says 2,056 m, and the second press offers no Town. One in nine of the points on the example's land is such a tie, though 395 m is the worst difference.

### For the owner to decide

- **Should a lesser river's figures take in the lake?** On the island of seed 0 with a Coast through (100, 70), (860, 70), (860, 570) and (100, 570), draw Water through (250, 180), (700, 180), (700, 460) and (250, 460). Name the brook at (387, 187), which drains 54 km² at the shore. The list gives it 174 km and 4,517 km², more than any river in the table but the first. It names no river that it joins, though its water leaves by the Faliel. On the example, the stream at (708, 270) brings 268 km² and is listed with 1,298. That follows from README.md's rules, but you may quote these figures.
- **A sketch counts as saved even if its download never lands.** With downloads blocked, draw a ridge, choose Save, The sketch, and then New map. There's no file, nothing is asked, and only Undo has the old map.
- **Undo goes back 200 steps, and another tab's change empties it.** README.md says that it lasts until a reload. Of 205 taps with Ridge, five couldn't be undone. After New map and Replace it, one change in a second tab leaves no way back to the old map.
- **A name can land on the wrong map.** Press (592, 434) on the example and type "Harn". Choose New map in a second tab, and then press Enter in the first. The new map gets a waiting river named Harn.

### What was tried

- **In Chromium, on the built page:** the last ticket's drops, table and list. Names in several scripts, with emoji and markup, and at and over 40 characters. Saving and reopening, and files that were cut short, empty or out of range. Shortcuts, touch, two tabs, a full browser, and damaged saves of a few bytes and of 3 MB. A stroke took under 1 s with 2,000 ridges, 500 loops or 2,000 names, and 2.4 s with 1,000 ridges and valleys by turns.
- **The proved rules, by tests that weren't kept:** counts and the fewest steps across each lake on 1,000 maps, against a separate sum and search. Rims, dry streams and the greatest inlet on 500 maps, with 200 names. Nothing differed or panicked, and every made-up mountain was a peak that can be named.
- **Ruled lines,** on about 200 maps, over half of them with islands and spits in a wide lake. None strayed over 1.5 km from a straight way that was open. On the 80 or so where it was measured, none did more than graze a shore.
