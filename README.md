# Ridges Make Rivers

Sketch mountain ridges on an island, and the map supplies the slopes, lakes and branching rivers that follow from them. It's a web page written in Stet, whose pages are experimental. It has only been tried in Chromium.

    stet run --watch    # serves the page, and prints its address
    stet prove          # proves the rules
    stet test           # runs the tests, some of them in Chromium
    stet release        # writes the site to site/dist

## Using it

- **Ridge** (R) raises mountains as you drag. Go over them again to make them higher, or close a ring to hold a lake.
- **Valley** (V) wears the ground down.
- **Coast** (C) makes land of whatever you loop round, and **Water** (W) makes it a bay or a lake.
- **Erase** (E) shows your strokes, and rubs out the one that you press.
- **Rain** (D) follows a drop to the sea, and outlines the land that drains through the spot where it fell. Its route changes as you go on drawing.

**Basins** tints the map by where each place drains to. **New map** starts from a blank island, open sea or a random range. **Save** gives a 2880 × 1920 picture, or a sketch to open later. The browser keeps the current map, and Ctrl+Z undoes changes to it until the page is reloaded. Without a pointer, focus the map, move with the arrows, and press or lift the pen with Space.

## The rules

The map is a honeycomb of about 79,000 cells, of one square kilometer each. These rules are **proved** for every terrain, in [drainage.stet](site/src/water/drainage.stet) and [basins.stet](site/src/water/basins.stet).

- **Every land cell drains to the sea along a path with no loops.** A drop's trip goes from neighbor to neighbor, never climbs, never visits a cell twice, and always ends in the sea. Across a lake, its height is that of the surface.
- **A lake spills at the lowest point of its rim.** Its water leaves over a cell of the rim that's level with its surface, and no cell of the rim is lower.
- **A river's count of drained cells is its own cell plus the counts of everything flowing into it.** That holds for every cell.
- All the land on a drop's trip is in one basin, which is that of the mouth that it leaves by.

These are **only tested**.

- Making ground from strokes: loops make land, repeated strokes raise peaks, and scribbles don't crash the page.
- That cells which the rules call neighbors are side by side on the sheet. The numbering wraps from one side to the other, so this relies on the sheet's edge being sea.
- That a lake whose rim has two equally low gaps uses just one.
- What's drawn and written from the rules' answers: ink widths, shores, tints, names, figures and the raindrop's story.
- The tools, Undo, saving, and interrupted gestures.

## What the brief left open

- Between your strokes the ground gets small random hills, and three rounds of erosion, which is what makes rivers branch. Erosion cuts a channel out of a small or shallow hollow, unless you drew it with Water. The rules apply to the ground that's left.
- Water that's cut off from the sea is a lake, so it has a river out.
- A coast is roughened a little, and is held back from the edge of the sheet.
- Mountains level off toward 9,000 m.
- Names are made up from where things are, so one can change when you move a river's mouth. You can turn them off, to letter the picture yourself.

## The code

In site/src, water/ has the proved rules. land/ turns a sketch into ground, and runs as Wasm in a worker. map/ works out what to draw, paint/ draws it, and state/ and views/ are the page.

The table, menus, toasts, tooltips, shortcuts, icons, file button and undo history are Stet's own parts. extra/zoomable was left out, because it pans by dragging, and here a drag draws. On a phone, two fingers zoom the page.
