# Ridges Make Rivers

This page is for a fantasy mapmaker who wants believable rivers. You sketch mountain ridges on an island, and the map supplies the slopes, lakes and branching rivers that follow from them.

It's written in Stet, whose pages are experimental, and it has only been tried in Chromium. To start it, run the first of these commands, and open the address that it prints.

    stet run --watch    # serves the page
    stet prove          # proves the rules
    stet test           # runs the tests, some of them in Chromium
    stet release        # writes the site to site/dist

## Making a map

A first visit shows an example island. **New map** starts from a blank island, open sea or a random range instead. Pick a tool, and drag or press on the map.

- **Ridge** (R) raises mountains. Go over them again to make them higher, or close a ring to hold a lake.
- **Valley** (V) wears the ground down.
- **Coast** (C) makes land of whatever you loop round, and **Water** (W) makes it a bay or a lake.
- **Erase** (E) shows your strokes, and rubs out the one that you press.
- **Name** (N) names a river, a lake, a peak or a region, or marks a town.
- **Rain** (D) follows a drop to the sea, and outlines the land that drains through the spot where it fell.

The rivers are redrawn as you go, and Ctrl+Z undoes a change. **Basins** tints the land by where it drains to. **Save** gives a 2880 × 1920 picture, or a sketch to **Open** later. Without a pointer, focus the map, move with the arrows (finely with Shift), and press or lift the pen with Space.

### An example

This uses the keys, so that your figures come out the same. Start from a first visit, and keep the pointer off the map.

1. Find the Isund in the table of rivers. It's 139 km long, and drains 2,270 km².
2. Press Tab until the pen appears in the middle of the map. Press Space, Down ten times, and Space again, which draws a ridge to the south.
3. Look at the table again. The ridge has turned the middle of the island's rain west, so the Isund is now 173 km long, and drains 5,932 km².
4. Press D, Left and Space, to drop rain on the ridge's west side. The panel tells its story.

   > It lands at 472 m, on a spot that drains 6 km². It follows the Isund. It reaches the sea after 83 km.

5. Choose Save, and then "A picture (PNG)". The browser downloads "The Isle of Uliel.png".

The first test in [app.tests](site/src/app.tests) follows these steps.

## What must always hold

The map is a honeycomb of about 79,000 cells, of one square kilometer each.

1. Every land cell drains to the sea along a path with no loops.
2. A lake spills at the lowest point of its rim.
3. A river's count of drained cells is its own cell plus the counts of everything flowing into it.
4. Every land cell lies on exactly one river, which ends in the sea or in a river that drains more.
5. A drop from a river's spring follows that river's highlight. If the river ends in the sea, both give the same kilometers.
6. Your strokes and names change only when you mean to change them, so redrawing never loses or alters a name.
7. Names never change the ground or the water.
8. A river, lake or peak shows one name at most, and it's the same everywhere.
9. A loop that moves no shore is always explained.

## What's proved, and what's only tested

Rules 1 to 4 are **proved** for every terrain, in [site/src/water](site/src/water), and so is the following.

- A drop goes from neighbor to neighbor, and never climbs. Across a lake, its height is that of the surface.
- Every flooded cell is in exactly one lake, which is one connected stretch of water with dry ground all round, and has its true outlet, level and depth. All of its water leaves by that outlet, even if another gap is just as low. Lakes are ranked largest first.
- A cell's count is the number of cells whose rain passes it, and the land that drains through a spot is exactly those cells. All the land on a drop's trip is in the basin of the mouth that it leaves by.
- A river takes the right branch, by [the rules below](#rivers-lakes-and-peaks), between two dry branches, between a lake and a dry branch that drain different amounts, and above a lake that it has entered through the outlet. Its way at any other fork is only tested, against a slow model.

These are **proved** for every map that the page can make, in [atlas.stet](site/src/map/atlas.stet), [plan.stet](site/src/land/plan.stet) and [sheet.stet](site/src/sheet.stet).

- The edge of the sheet is sea, because the last step in making ground sets it so, and no trip jumps from one side to the other. All the sea is joined to that edge, so no river ends in a hole inland.
- Each cell that was drawn as water is sea or lies under a lake, and no cell inside the edge that was drawn as land is sea. Which cells a loop takes in is only tested.
- From no cell of a lake could a boat reach the outlet in fewer steps than the water does. That the steps lie along a straight line is only tested.
- Each lake that gets a made-up name is a true lake of the map. Each river that gets one ends in the sea, and drains as much as its mouth does.

These are **proved** of your work, in [sketch.stet](site/src/sketch.stet), [gazetteer.stet](site/src/map/gazetteer.stet), [typing.stet](site/src/typing.stet) and [work.stet](site/src/work.stet). They cover parts of rules 6 and 8.

- Adding, renaming, moving or removing a name changes no stroke, and not the title. Drawing, erasing and typing the title change no name. That a naming does what you asked, and leaves your other names alone, is only tested.
- However you redraw, each of your names is kept, unaltered and in order, and either has its place or is waiting. Which place it finds, and whether a town is under water, is only tested.
- No two of your names are on one river, lake or peak, and one only gives way to an older one that's there. A thing that has your name is called by it, and not by a made-up one.
- The name's box keeps as many characters as there's room for. If you add text just before the caret, any excess comes off the end of what's before it, and what follows stays whole. That the caret is read rightly, and stays in its place, is only tested.
- New map and Open replace your map just when it counts as saved, or is the very one that you agreed to lose. Otherwise they change nothing. Editing never counts as saving. A map counts as saved while its fingerprint is unchanged, and that every edit changes the fingerprint is only tested.

A sketch that's opened or reloaded is **checked at run time**. It's refused if it has an empty stroke, a point or a pin off the sheet, or a name that's blank, has a control character or is over 40 characters.

The other rules in this file are **only tested**. That includes rules 5, 7 and 9, and all that's drawn or shown.

- Making ground from strokes is tried on random scribbles, and twelve sketches have their ground pinned to the centimeter. The flood, the trips and the search for lakes are proved to finish without a panic, but elsewhere some indexes and sums are checked at run time.
- What can be named, and what's nearest, is compared with a search of the whole sheet. A large lake's lettering is compared with a search of its water, and a river's figures with a drop from its spring.
- Outlines are read back, to see that they go round the right cells. The line across a lake is tried at any angle and among islands. It may graze a shore, and on open water the cells that it's counted by keep within 3 km of it.
- A loop's advice is compared with the finished map, on random loops by a coast and in a lake that ridges hold.
- The saved picture is read back, and compared with the screen at sample points.
- The tools, the keys, touch, the name's box, Undo and damaged saves are tried in Chromium. The question before a map is replaced is also tried on random sessions in two tabs.

That a save outlasts a crash of the browser was only tried by hand, and so were the timings under [Limits](#limits).

## The finer rules

### The ground

- Between your strokes the ground gets small random hills, and three rounds of erosion, which is what makes rivers branch. Erosion cuts a channel out of a small or shallow hollow, unless you drew it with Water. The water's rules apply to the ground that's left.
- Mountains level off toward 9,000 m. A tap that slips is a short stroke, which makes a lower hill than a tap does.
- A valley wears down the plains, and the ridges that were drawn before it. A later ridge rises from its floor about as far as it would from a plain. What counts is the order of the strokes that are left in the sketch, and not when a coast was drawn.
- A coast is roughened a little, and is held back from the edge of the sheet.
- Drawn water that's cut off from the sea is a lake, so it has a river out. Its bed is flat and below all land, so no valley drains it, and a ridge only rises from it inside a coast.
- Coast only undoes sea and drawn water, so it raises no island in a lake that ridges hold, even where you've widened that with Water. Ridge does, and Coast's advice there says so.
- The page explains a Coast loop that brings up no dry land and a Water loop that wets none, going by the finished map, and keeps either stroke. It also explains a ridge or a valley that's all under the sea or a drawn lake.

### Rivers, lakes and peaks

- A river runs upstream by the branch that drains more at each fork, and downstream until it meets the sea or a greater branch, which may be out on a lake. At its outlet a whole lake counts as one branch, and the river goes on above it by the stream that brings it most water. Where two streams meet on a lake, the greater is the one that brought more to the shore.
- On any lake, water makes straight for the outlet, from wherever it lands or flows in. It takes as few steps from cell to cell as the shores allow, and those steps are its kilometers. A drop's line and a river's highlight are ruled there, and bend only to get round a headland or an island.
- You can name a river wherever it's out of a lake and drains at least 50 km², and a lake that covers at least 5 km². A peak is dry ground of 600 m or more, with none higher within 5 km.
- A tie goes to the cell that's more northerly, and then more westerly. That settles two branches that drain the same, two streams that bring a lake as much, two summits of one height within 5 km, and two cells of rivers, lakes or peaks that are equally near a press or a pin.
- A drop's route changes as you go on drawing. Its line passes under the names, and is left out of the saved picture. Its story tells, in order, each named river that it follows, each lake of 5 km² or more that it crosses, and each town that it passes within 5 km, where it comes closest. On a lake, a town is measured to the ruled line.
- Basins draws a thin line along the divides of the tinted basins. A basin under 30 km² has no tint.

### Names

- When you press a spot with Name, a box offers the nearest river, lake and peak within 5 km, a town if it's dry land, and a region. The map highlights your choice. Enter keeps what you typed, Escape changes nothing, and a blank removes your name. Keeping a made-up name makes it yours.
- A name has up to 40 characters, and spaces at either end are dropped. A full name refuses more, and takes what fits of a paste.
- Press a town or a region's name to edit it, and the box also offers what else is there. Drag it to move it, though a town won't go into water. Wherever there's room, a region's name moves as far as your hand did, from where it was lettered. With the keys, Space picks one up, and Space again puts it down, or edits it if it hasn't moved.
- A name is pinned to the point of its thing that was nearest your press. After any change it belongs to the nearest thing of its kind within 5 km of the pin, and for a river that's measured to where it can be named. Renaming keeps a name's pin and age, and moving keeps its age.
- A name waits, off the map, while there's no such thing, as when a lake covers everything within 5 km of a river's pin. If two names fall on one thing, the older shows and the other waits. A town waits while it's under water.
- The panel lists your names, oldest first, to rename or remove. It gives each one's figures, or why it's waiting, and flags any that has no room. A river that ends on a lake, or just as it enters one, is measured at its last dry cell, and "flows into" that lake. One that runs on below a lake takes the lake in.
- The greatest rivers, lakes and mountains get made-up names, which come from where they are, so one can change when you move a river's mouth. Your names replace them on the map, in the table, in a drop's story and in the picture. No other made-up name changes, unless it's the same as one of yours, capitals aside. Then it gains a syllable, so Selund becomes Nyselund.
- Your names are lettered first, oldest first. A name that has no room, clear of the others and of the title, scale and compass, is left off the map. A lake of over 350 km² has its name, yours or made up, wholly on its water whenever it fits there, level and clear of the other names.
- A river that you've named is inked at every Streams setting, from its spring and on down to the sea.
- The Names setting chooses what's lettered on the map and the picture. It's All, Mine or None, which hides towns too. The table and a drop's story keep their names. A hidden town or region can't be pressed, but it's still in the list.

### Keeping your work

- The browser keeps the current map, with its names. Each naming, move or removal of a name is one Undo step, and Erase leaves names alone.
- New map and Open ask first if the map's strokes, names or title differ from when it was started, opened or last saved as a sketch, whichever came last. A picture doesn't count. That holds across reloads and tabs, and a map that an earlier version kept is always asked about.
- You can then save the sketch and go on, replace it, or cancel, as Escape does. If another tab changes the map before you choose to replace it, you're asked again. One Undo brings the old map back, saved or unsaved as it was left.
- If the browser's save can't be read, a notice says so, and names what was shown instead, which is the example or an older map. It offers the damaged text as a download. It stays in every tab, through drawing and reloading, until you dismiss it, which gives up the text.
- When a button goes away, the second press of a double-click or a double tap does nothing to whatever takes its place. For a finger or a pen, that's a press within half a second and 40 pixels. Quick taps on the map itself each count.

## Limits

- Undo goes back 200 steps. A reload empties it, and so does another tab's change.
- A sketch counts as saved as soon as you choose to save it, even if the download is then blocked or canceled.
- Clearing the site's data also clears an open map.
- The browser has no room to note a damaged text of over about 2 MB. The page then says that it couldn't save, so download that text before you reload.
- A name that's being typed while another tab moves it, or replaces the map, is added as a new name.
- A drawn pond can fill the hollow round it, or leave another lake nearby.
- A town midway between two cells of a row takes the eastern one.
- A made-up mountain is the highest hilltop for 36 km. On a very long, smooth slope it could have higher ground within 5 km, and then it isn't a peak that you can name.
- In a window about 900 pixels wide, the page scrolls sideways.
- A loop's advice can take seconds on a map of 1,000 ridges and valleys by turns.
- Two hundred names slow a redraw by a tenth to a fifth, and looking for room on a lake that fills the sheet can add half a second.

## The code

The code is in site/src, and each file's tests are beside it.

- [sketch.stet](site/src/sketch.stet) has what you've drawn and named, work.stet says whether that's saved, and history.stet has Undo's steps. No map is ever saved, so a change to how ground, water or made-up names are worked out also changes the maps that people already have.
- [land/](site/src/land) turns a sketch into ground, and runs as Wasm in a worker.
- [water/](site/src/water) has the proved rules. Its flood.stet leads water along a lake's bed, which erosion needs, and currents.stet then sends it straight across for the finished map.
- [map/](site/src/map) works out what to draw, starting from atlas.stet. There, nameable.stet finds what you can name, auto_named.stet picks what gets a made-up name, and labels.stet finds room for the names.
- [paint/](site/src/paint) draws the map on a canvas.
- [state/](site/src/state) has what the page knows. The tool in hand.stet makes changes through studio.stet, store.stet keeps them in the browser, and survey.stet keeps the map up with them.
- [views/](site/src/views) has what the page shows, and hears the pointer and the keys.
- The tests share sketches in doodles.tests, maps made from heights in map/terrains.tests, measures in rulers.tests and steps on the page in mapmaker.tests. They read PNGs with pictures/.

The table, menus, dialog, toasts, tooltips, shortcuts, icons, file button and undo history are Stet's own parts. extra/zoomable was left out, because it pans by dragging, and here a drag draws. On a phone, two fingers zoom the page. The name's box is a dialog over the panel, and not a widgets/floating panel at the press, which would cover the highlight. Your names are a plain list and not a data table, since each kind has its own figures. The notice of a damaged save isn't a toast, because a toast goes when its button is pressed.
