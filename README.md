# Ridges Make Rivers

Sketch mountain ridges on an island, and the map supplies the slopes, lakes and branching rivers that follow from them. It's a web page written in Stet, whose pages are experimental. It has only been tried in Chromium.

    stet run --watch    # serves the page, and prints its address
    stet prove          # proves the rules
    stet test           # runs the tests, some of them in Chromium
    stet release        # writes the site to site/dist

## Using it

- **Ridge** (R) raises mountains as you drag. Go over them again to make them higher, or close a ring to hold a lake.
- **Valley** (V) wears down the plains, and the ridges that were drawn before it. A later ridge rises from its floor about as far as it would from a plain. What counts is the order of the strokes that are left in the sketch, and not when a coast was drawn.
- **Coast** (C) makes land of whatever you loop round, and **Water** (W) makes it a bay or a lake.
- **Erase** (E) shows your strokes, and rubs out the one that you press.
- **Name** (N) names a river, a lake, a peak or a region, or marks a town. See [Your names](#your-names).
- **Rain** (D) follows a drop to the sea, and outlines the land that drains through the spot where it fell. Its route changes as you go on drawing, and passes under the names. Its story tells, in order, each named river that it follows, each lake of 5 km² or more that it crosses, and each town that it passes within 5 km, where it comes closest.

**Basins** tints the map by where each place drains to, with a thin line along the divides of the tinted basins. **New map** starts from a blank island, open sea or a random range. **Save** gives a 2880 × 1920 picture, or a sketch to open later. The browser keeps the current map, and Ctrl+Z undoes changes to it until the page is reloaded, within the [limits](#limits) below. Without a pointer, focus the map, move with the arrows (finely with Shift), and press or lift the pen with Space.

**New map** and **Open** ask first if the map's strokes, names or title differ from when it was started, opened or last saved as a sketch, whichever came last. A picture doesn't count. That holds across reloads and tabs, and a map that an earlier version kept is always asked about. You can save the sketch and go on, replace it, or cancel, as Escape does. If another tab changes the map before you choose to replace it, you're asked again. One Undo brings the old map back, saved or unsaved as it was left.

If the browser's save can't be read, a notice says so, and names what was shown instead: the example, or an older map. It offers the damaged text as a download. It stays in every tab, through drawing and reloading, until you dismiss it, which gives up the text. The browser has no room to note a damaged text of over about 2 MB, and the page then says that it couldn't save, so download that one before you reload.

When a button goes away, the second press of a double-click or a double tap does nothing to whatever takes its place. For a finger or a pen, that's a press within half a second and 40 pixels. Quick taps on the map itself each count.

The page explains a Coast loop that brings up no dry land and a Water loop that wets none, going by the finished map, and keeps either stroke. It also explains a ridge or a valley that's all under the sea or a drawn lake.

These must always hold:

- Your strokes and names change only when you mean to change them.
- Every sketch keeps its ground, its shores and its rivers.
- A loop that moves no shore is always explained.

## Across a lake

Water makes straight for a lake's outlet, from wherever it lands or flows in. That goes for a lake of any size, drawn or held by the land. It takes as few steps from cell to cell as the shores allow, and those steps are its kilometers. A drop's line and a river's highlight are ruled, and bend only to get round a headland or an island. A town is measured to that line. A lesser river ends where it meets a greater one, which may be out on the lake.

These must always hold:

- The way across a lake changes no ground or shore, and no lake's level or outlet.
- It changes no stream on dry land, or how much that drains.
- A drop from a river's spring follows that river's highlight. If the river ends in the sea, both give the same kilometers.

## Your names

Press a spot with Name, and a box offers the nearest river, lake and peak within 5 km, a town if it's dry land, and a region. The map highlights your choice. Type up to 40 characters. A full name refuses more, and takes what fits of a paste. Enter keeps them, Escape changes nothing, and a blank removes your name. Spaces at either end are dropped, and keeping a made-up name makes it yours. Press a town or a region's name to edit it, or drag it to move it, though a town won't go into water. Wherever there's room, a region's name moves as far as your hand did, from where it was lettered. The box also offers what else is there. With the keys, Space picks one up, and Space again puts it down, or edits it if it hasn't moved.

- **A river** runs upstream by the branch that drains more at each fork, and downstream until it meets the sea or a greater branch. At its outlet a whole lake counts as one branch, and the river goes on above it by the stream that brings it most water. Where two streams meet on a lake, the greater is the one that brought more to the shore. You can press it wherever it's out of a lake and drains at least 50 km². **A lake** covers at least 5 km². **A peak** is dry ground of 600 m or more, with none higher within 5 km.
- **Ties** go to the cell that comes first in reading order, which is the more northerly, and then the more westerly. That settles two branches that drain the same, two streams that bring a lake as much, two summits of one height within 5 km, and two cells of rivers, lakes or peaks that are equally near a press or a pin.
- **A name is pinned** to the point of its thing that was nearest your press. After any change it belongs to the nearest thing of its kind within 5 km of the pin, and for a river that's measured to where it can be pressed. If there's none, it waits, off the map, as a river's name does while a lake covers everything within 5 km of its pin. If two names fall on one thing, the older shows and the other waits. A town waits while it's under water. Renaming keeps a name's pin and age, and moving keeps its age.
- **The panel lists** your names, oldest first, to rename or remove. It gives each one's figures, or why it's waiting, and flags any that has no room on the map. A river that ends on a lake, or just as it enters one, is measured at its last dry cell, and "flows into" that lake. One that runs on below a lake takes the lake in.
- **Yours replace made-up names** on the map, in the table, in a drop's story and in the picture. No other made-up name changes, unless it's the same as one of yours, capitals aside. Then it gains a syllable, so Selund becomes Nyselund.
- **Yours are lettered first,** oldest first, clear of each other and of the title, scale and compass. A river that you've named is inked at every Streams setting, from its spring and on down to the sea.
- **A lake of over 350 km²** has its name, yours or made up, wholly on its water whenever it fits there, level and clear of the other names.
- **Names** chooses what's lettered on the map and the picture: All, Mine or None, which hides towns too. The table and a drop's story keep their names. A hidden town or region can't be pressed, but it's still in the list.
- **Each naming, move or removal** is one Undo step and counts as unsaved work. Names are kept with the sketch, and Erase leaves them alone.

These must always hold:

- Names never change the ground or the water, and redrawing never loses or alters one of yours.
- Every land cell lies on exactly one river, which ends in the sea or in a river that drains more.
- A river, lake or peak shows one name at most, the same everywhere.

## The rules

The map is a honeycomb of about 79,000 cells, of one square kilometer each. These rules are **proved** for every terrain, in [site/src/water](site/src/water).

- **Every land cell drains to the sea along a path with no loops.** A drop's trip goes from neighbor to neighbor, never climbs, never visits a cell twice, and always ends in the sea. Across a lake, its height is that of the surface.
- **A lake spills at the lowest point of its rim.** Its water leaves over a cell of the rim that's level with its surface, and no cell of the rim is lower. All of it leaves by that one cell, even if another gap is just as low.
- **A river's count of drained cells is its own cell plus the counts of everything flowing into it.** That holds for every cell, and the count is also the number of cells whose rain passes there.
- **Every land cell lies on exactly one river,** which ends in the sea or in a river that drains more. Of two dry branches a river takes the one that drains more, or of equal ones the first. At an outlet, it chooses between the lake and a dry branch by all the water that leaves the lake.
- **A river that runs up into a lake goes on above it by the stream that brings the lake most water,** or of equal ones the first. That's proved of the river that comes up through the outlet. Which way a lesser river goes on a lake is only tested.
- Every flooded cell is in exactly one lake. Each lake is one connected stretch of water with dry ground all round, and has its true outlet, level and depth. Lakes are ranked largest first.
- The land that drains through a spot is exactly the land whose rain passes it.
- All the land on a drop's trip is in one basin, which is that of the mouth that it leaves by.

These are **proved** for every map that the page can make, in [atlas.stet](site/src/map/atlas.stet), [plan.stet](site/src/land/plan.stet) and [sheet.stet](site/src/sheet.stet).

- The edge of the sheet is sea, because the last step in making ground sets it so. A land cell's neighbors are therefore the cells beside it on the sheet, and no trip jumps from one side to the other.
- All the sea is joined to the edge of the sheet, so no river ends in a hole inland.
- Each cell that was drawn as water is sea or lies under a lake, and no cell inside the edge that was drawn as land is sea. Which cells a loop takes in is only tested.
- **Water crosses a lake in the fewest steps.** From no cell of a lake could a boat reach the outlet in fewer. That the steps lie along a straight line is only tested.
- Sending it that way changes no cell's ground or surface, and no lake's outlet. Every dry cell flows where it would have, and drains as much.
- Each lake that gets a made-up name is a whole lake with its true outlet, level and depth. Each river that gets one ends in the sea, and drains as much as its mouth does.

These are **proved** of your names, in [sketch.stet](site/src/sketch.stet) and [gazetteer.stet](site/src/map/gazetteer.stet).

- Adding, renaming, moving or removing a name changes no stroke, and not the title. That it does what you asked, and leaves your other names alone, is only tested.
- Drawing, erasing and typing the title change no name.
- However you redraw, each of your names is kept, unaltered and in order, and either has its place or is waiting. Which place it finds, and whether a town is under water, is only tested.
- No two of your names are on one river, lake or peak, and one only gives way to an older one that's there. A thing that has your name is called by it, and not by a made-up one.

This is **proved** of the name's box, in [typing.stet](site/src/typing.stet).

- It keeps as many characters as there's room for. If you add text just before the caret, any excess comes off the end of what's before it, and what follows stays whole. That the caret is read rightly, and stays in its place, is only tested.

This is **proved** of the kept map, in [work.stet](site/src/work.stet).

- New map and Open replace your map just when it counts as saved, or is the very one that you agreed to lose. Otherwise they change nothing. Editing never counts as saving.

A map counts as saved while its fingerprint is the one that it had when started, opened or last saved. That any change of strokes, names or title changes the fingerprint is only tested. Saving counts as soon as you choose it, even if the download is then blocked or canceled.

The proofs say nothing of what's drawn or shown. These are **only tested**.

- Making ground from strokes: loops make land, repeated strokes raise peaks, rain carves valleys and drains puddles, and no coast comes near enough to the edge to be cut off by it.
- That a valley takes nothing from a later ridge, which is tried at every cell of random scribbles, before the rain wears them. Twelve sketches with no ridge after a valley have their ground pinned to the centimeter.
- That a map gets made at all, which is tried on random scribbles. The flood, the trips and the search for lakes are proved to finish without a panic. Elsewhere, some indexes and sums are checked at run time.
- That the outlines go round the right cells: the coasts, shores, contours and divides, and the land that drains through a raindrop's spot.
- Which lakes, rivers and peaks get made-up names, a river's length, and where the names are written. A large lake's name is compared with a search of its water.
- What can be named and what's nearest, which is compared with a search of the whole sheet. That names change no ground or water: the map is made from the sketch with its names taken out.
- That the lettering, the table, the list, the box and the story show the same name, and that naming leaves the other made-up names alone.
- A river's figures in the list, which are compared with a drop from its spring for every river of five maps.
- The box, dragging and the list, by pointer, keys and touch. That 200 names slow a redraw by only a tenth to a fifth was timed by hand. Looking for room on a lake that fills the sheet can add half a second.
- Ink widths, tints, figures, and the raindrop's line and story.
- That a line across a lake is ruled, at any angle and among islands, and stays on the water but for grazing a shore. The cells that it's counted by keep within 3 km of it on open water. That a drop from a spring follows the river's highlight, for as many kilometers.
- Which way a river goes where two lakes share an outlet, where a lake ties with a dry branch, or on a lake that no stream feeds. Every fork of many small islands is compared with a slow model.
- That the saved picture is the map on the screen. The tests read the PNG, and compare it with the screen at sample points in its title, tint, streams and names.
- That the page puts the question and does as it's told, and that Undo, a reload and other tabs keep track of what's saved. That's tried on random sessions in two tabs.
- The notice of a save that can't be read, and its download.
- That a button that goes away does the same pressed twice as once, by mouse and by finger.
- That a loop is explained just when it brings up or wets no dry land, which is tried on random loops by a coast and in a lake that ridges hold.
- The tools and their other advice, the keys, Undo, saving from several tabs, and interrupted gestures. That a save outlasts a crash of the browser was tried by hand, and the tests only check where it's kept.

A sketch that's opened or reloaded is **checked at run time**. It's refused if it has an empty stroke, a point or a pin off the sheet, or a name that's blank, has a control character or is over 40 characters.

## What the brief left open

- Between your strokes the ground gets small random hills, and three rounds of erosion, which is what makes rivers branch. Erosion cuts a channel out of a small or shallow hollow, unless you drew it with Water. The rules apply to the ground that's left. While it's being worn, water follows a hollow's bed, and only the finished map sends it straight across.
- Water that's cut off from the sea is a lake, so it has a river out. Its bed is flat and below all land, so no valley drains it, and a ridge only rises from it inside a coast.
- A coast is roughened a little, and is held back from the edge of the sheet.
- Coast only undoes sea and drawn water, so it raises no island in a lake that ridges hold, even where you've widened that with Water. Ridge does, and Coast's advice there says so.
- Mountains level off toward 9,000 m.
- A tap that slips is a short stroke, which makes a lower hill than a tap does.
- The saved picture leaves out the raindrop.
- Names that you haven't given are made up from where things are, so one can change when you move a river's mouth.
- A made-up mountain is the highest hilltop for 36 km. On a very long, smooth slope it could have higher ground within 5 km, and then it isn't a peak that you can name.
- A name that has no room, beside the others and the title, scale and compass, is left off the map.
- A basin under 30 km² has no tint.

## Limits

- A drawn pond can fill the hollow round it, or leave another lake nearby.
- Undo goes back 200 steps, and another tab's change empties it.
- Clearing the site's data also clears an open map.
- A name that's being typed while another tab moves it, or replaces the map, is added as a new name.
- A town midway between two cells of a row takes the eastern one.
- In a window about 900 pixels wide, the page scrolls sideways.
- A loop's advice can take seconds on a map of 1,000 ridges and valleys by turns.

## The code

In site/src, water/ has the proved rules. land/ turns a sketch into ground, and runs as Wasm in a worker. map/ works out what to draw, paint/ draws it, and state/ and views/ are the page. pictures/ reads PNGs for the tests.

The table, menus, dialog, toasts, tooltips, shortcuts, icons, file button and undo history are Stet's own parts. extra/zoomable was left out, because it pans by dragging, and here a drag draws. The name's box is a dialog over the panel, and not a widgets/floating panel at the press, which would cover the highlight. Your names are a plain list and not a data table, since each kind has its own figures. The notice of a damaged save isn't a toast, because a toast goes when its button is pressed. On a phone, two fingers zoom the page.
