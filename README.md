# Stay for the Dark

This is a small living world for people who like dinosaurs. A polar forest slips into months of night, and each autumn its plant eaters choose between a long walk north to the sun and a lean winter at home. The more that leave, the longer the ferns last for those who stay. You can plant fern beds, block the way north or choose a harder winter, and then go back and forth in time to see what that did.

## Run it

You need Stet, and a browser that has WebGPU. Run this in the project's folder, and open http://127.0.0.1:8080.

    stet run

The page opens playing, in the autumn of year 2, and a year takes a minute and a half. North is to the right. Walkers are amber, and stayers are teal.

## Try a wall

Use a wide window. If you've painted before, first press **Journal** and then **Start over**.

1. Press **Pause**, and then **2** in the chart of years. Click the word **Winter** on the slider. The caption reads "102 huddle under the southern lights, and 93 have reached the sunlit pasture."
2. Click **Summer** on the slider, and press **Crags**. Drag straight down the middle of the picture, from the sky to below its bottom edge.
3. Click **Winter** again. The caption now reads "102 huddle under the southern lights, and nobody has reached the sunlit pasture."
4. Press **Undo**. The wall is gone, and 93 have reached the pasture again.

**Watch** picks one dinosaur, follows it and shows what it's weighing. Scroll or pinch to zoom. Press `?` for the help, which also tells how to paint with only a keyboard.

## What's proved, and what's only tested

It's proved that energy always balances, that an animal chooses from what it knows and never from the coming winter, that nobody crosses a wall of crags, and that going back to a date gives exactly the same world. It's also proved that the world is made of just the changes that are switched on, and that Undo takes back the last one.

Those proofs are about the world and the journal. All that the page does with them is only tested: its clicks, keys, dates, saving, picture, figures and layout. So are the trends, such as that departures help those who stay. The page has been run on a software GPU with emulated touch, and never on a real GPU or phone.

The proofs hold when nothing panics. That no tick panics is only tested, on generated painting and winters, and indexes and sums that aren't proved safe are checked at run time.

    stet prove    # proves the claims
    stet test     # runs the tests, many of them in Chromium

## The rules

A *tick* is half a day, and a *cell* is a square of land 100 paces across. A *dab* is one touch of a brush, and a *stroke* is the dabs from a press to its lift. Distances are estimates, which are tested to be within a twentieth.

A rule is proved only as far as its "Proved" line says. The rest relies on tests.

### Energy

**The energy in ferns, in fat and spent as effort always adds up to all that has grown.** The first ferns, and those that you plant, count as growth. Ferns never vanish, and snow, crags and water only put them out of reach.
- Proved: that sum, and that grazing, hatching, dying and a stray's arrival add no energy.

**Ferns don't grow in the dark.** The night spreads from the left, and never reaches the far pasture.
- Proved: a cell in full night gains no ferns in a tick, unless an animal dies on it and leaves its fat there. Where and when it's night is only tested.

**Steps and cold are paid for in fat.** A road takes up to three tenths off a step, and wading costs five times as much. An animal feels all of the cold in full night, less in twilight and none in full day. Its companions are the others in its cell and the eight around it, as the tick begins.
- Proved: each survivor of a tick has paid for living, for the cold that it feels, and for its paces at no less than a road's price. Outside summer, when it may nest, it pays for nothing else but its growing. Three paces or more always cost something, and so does a cold of 10 or more out of 100. Any companion lowers the cost of cold, five halve it, and no crowd saves more. The prices are only tested.
- Limit: in a wide lake, an animal that's far from the shore may stand still and starve.

**Each animal keeps its own fat.** A stray, or one of the first animals, takes its first meal from the ferns within 250 paces.
- Proved: no id is shared or used again. An animal feeds, walks and grows on its own fat alone. After its first meal it gains at most a mouthful in a tick, from the cell that it stands on. A death leaves the others' fat alone, and a hatchling's all comes from its parent.

### The choice

**An animal decides from what it knows:** its fat, its size, its last winter and its neighbors within 700 paces. A few leavers draw it along, but an emptying forest tempts it to stay.
- Proved: it's given its own fat, size and memory and the right number of neighbors, though how many of those are leaving is only tested. What it chooses becomes its plan.
  - With under a quarter of its fat, it stays. Otherwise it walks just when its four reasons add up in favor.
  - More fat or a larger body counts for walking.
  - A bad winter counts against what it did then, and a good one counts for it.
  - Each of the first four neighbors to leave counts for walking. Further departures never turn a stayer into a walker.

**Nobody knows the coming weather,** and a choice ignores even that of its own day.
- Proved: all of a year's choices are made in its autumn. Choosing another winter for that year, or a later one, changes nothing until they're all made.

**A plan lasts until the new year, and is then remembered.** To stay is only not to set out, so an animal that's shut out of the forest may be a stayer in the sun.
- Proved: an animal keeps one plan from its moment in autumn, and then remembers it and how lean it got after choosing. Nothing else changes a memory, and a newcomer has none. That a walker really sets out, arrives and turns for home is only tested.

### The herd

**Every departure leaves more for those who stay,** as a trend. Each further quarter of the walkers leaves more ferns at midwinter, and the stayers fatter. One animal's leaving also changes where the others wander, so it may leave a few thousandths less.

**Planting the forest helps those who stay.** In bitter winters fewer starve, and more remember a good winter. It needn't make more of them stay, since fat argues for walking.

**Nobody crosses a wall of crags.** The herd looks for another way within four ticks. An animal that has crags raised under it climbs down on the nearer side, which may be the far one.
- Proved: an animal takes at most one step in a tick, which is shorter than a cell and never leads onto a crag from open ground or water. So it can't leave a pen, even if the wall is one cell thick and touches only at the corners. On a crag, it can only move toward the nearest cell that isn't one. Painting moves nobody, and a hatchling starts where an older animal stands.

**A kind that falls below six is joined in summer by strays.**
- Proved: they come in only over open ground at the northern edge.
- Limit: while that edge is all water or crags, an empty land stays empty. Each stray tries one place by chance, so a narrow gap may take several summers to find.

### Time

**The past is the same on every return.** Painting the past, or choosing a mild, ordinary or bitter winter, changes all that follows and keeps whatever was painted later. Wind, snowflakes, pterosaurs and the southern lights don't rewind.
- Proved: the seed, the chosen winters and your painting define one world for each tick, and you get exactly that world, however you play or scrub to it. A long jump ahead keeps gaining ground.
- Limit: after a long jump or a reload, the world has to catch up, which took 14 seconds for year 42. Meanwhile the picture, caption and figures are earlier than the date, and nothing says so. Each year that's been lived keeps about 150 KB of memory.

### The chart and the caption

**Every animal that starves after a choice is in the chart exactly once.** It counts against its last choice, in that year's bar, even if it starves in the next summer. Old age isn't starving, unless the animal runs out of fat on that same day. The summer's caption counts all who have starved since the new year, including the young, who are in no bar.
- Proved: one counting of the starved follows that rule, and every animal with no fat is buried. It's only tested that whole ticks count each death just once, and that the total starts again at the new year. The chart's counts are those of the furthest date that's been lived, and scrubbing loses none of them.
- Limit: the chart's numbers are in a tooltip, which a finger can't open.

**The caption goes by where the animals stand,** while the headcount and the chart go by their plans. In autumn a walker has left only while it's north of the forest, at x = 3500 or beyond, and more ferns are promised only if one has left and somebody stays. In winter the pasture is reached by whoever stands at x = 7600 or beyond, and by a walker that has arrived and not yet turned for home. An empty land promises strays only if they have a way in. The words suit one animal, and none.
- Proved: those two counts, and whether there's a way in.

### Painting

**A stroke paints its path on the land,** which runs straight from each of the pointer's positions to the next. It paints every cell under that path at any speed or zoom, right up to the land's edges and even out of sight. It paints none beyond the brush's reach, give or take three paces. The part that's off the land paints nothing, and neither does a pinch or Watch. A finger's tap is one dab, where it lifts.
- Proved: a dab paints every cell in its brush's reach and no other. It lands on the date that's shown, even while the world is catching up, and changes no earlier date. Where the dabs fall is only tested.

**A planted bed comes half grown,** even by night. It takes no root on crags or water until they're cleared.
- Proved: planting moves no crag or water.

**Clear leaves ordinary ground.** It takes away crags, water and fern beds, whether painted or the land's own, though a bed's ferns stand until they're eaten.
- Proved: it leaves the soil that the place would have had at the start with no bed on it, and touches no ferns, fat, road or refuge. So clearing ordinary ground changes nothing that follows, and nor does a wall on such ground that's cleared in the tick when it was raised.

### The journal

**The world is made of the changes that are on.** A change is one stroke, or one choice of a different winter.
- Proved: the world has just the dabs of the strokes that are on, each on its own date and in their order, and then those of a stroke that's being drawn. Of a year's chosen winters that are on, the last made counts. A change that's off or undone leaves no trace.

**A stroke joins the journal when it ends,** so whatever else is done meanwhile goes before it. It ends at a lift, a second finger or an interrupted touch, or on leaving the land while Shift is down. An Enter that's held down is one stroke. A pointer's stroke takes in what the keys paint meanwhile, and any change of brush, and its row names each brush.

**One bed has one row,** with one switch. A stroke joins the top row if that's on, both use the same brush and no other, they begin in the same season of the same year, and they touch. They touch if any two of their dabs, one from each, are within twice the brush's reach, by the exact distance. That's settled when the stroke is made, so no switch joins two rows, and nor does opening an older journal. A row counts its strokes, and is dated by the first dab of its last one.
- Proved: a stroke joins only if it may, chosen winters never share a row, and sharing changes nothing in the world.
- Limit: beside a row of a thousand strokes, a very long one took half a second to lift.

**What's taken back can be put back.** Undo and Redo go a stroke at a time and name that stroke, or for a switch its whole row. They do nothing in mid-stroke, and don't move the view. Start over empties the journal and goes to the opening date, without pausing. On an empty journal it isn't a step to undo.
- Proved: Undo straight after a stroke, a winter, a switch or Start over gives back the journal as it was. So does Undo and then Redo, or a switch off and on again. A switch flips its own row and nothing else, and anything new ends Redo. Undo, Redo and the switches leave the date and the play alone. Going back through many steps is only tested.

### Keeping the journal

**The journal is kept in this browser.** A reload gives the same journal and world, paused at the date of the top row, with nothing to undo or redo.
- Proved: the text that's written for a journal reads back as the same journal.
- Limit: if the last stroke was drawn while the film played, only its first dabs show until time goes on.

**If it can't be saved,** the page says so until a save works. A dab takes 14 bytes of the browser's 5 MB, so a thousand walls take a sixth of it.
- Limit: unsaved changes are lost on reloading or closing, with no further warning.

**If it can't be read,** the page says so, and opens an untouched world or keeps the one that it has. A saved row with two brushes, seasons or switches makes it unreadable, but whether a row's strokes touch isn't checked again.
- Limit: it isn't set aside. The next change or Start over in any tab replaces it, and a tab that still had the good rows then drops them.

**Tabs share one journal.** When another tab alters it, this one follows, and has nothing left to undo or redo. Strokes and winters that this one couldn't save stay on top, and share a row only if they still may. Its unsaved switches, Undos and Start over give way.
- Limit: Start over in one tab empties the other with no message, and a change in that one then loses the old journal for good. Of two tabs that save within a few milliseconds, the later wins.

### The picture and the layout

**The picture shows the world as it is,** though its trees are only scenery. An upright phone opens on the forest, and zooming out narrows the land until all of it shows. The keys do on the land what the pointer does.

**Watch picks the dinosaur that's seen at that place,** and its card keeps to that animal when the past changes. The view keeps it and its ring in sight, at the place nearest to the middle that's clear of the panels and the controls, and of the caption if it can.
- Limit: it may stay covered where the land's edge stops the view, as when all of the land shows, and a tree may stand in front of it. The card's bars are cut off at their ends, so they can, rarely, seem to favor the other choice.

**The page fits a phone,** from 320 by 460 upright and from 568 by 280 sideways. The picture has at least half of the height, and no control covers another. With the card and the journal closed, all of the caption can be read, and an open journal leaves at least half of the land. On a small screen the title and the hint go, and the chart and the figures are on a sheet that's one tap away.

## The code

The styles are in site/style.css, which ends with its layouts. The rest is in site/src.

- **rules/** is the world, in whole numbers. Start with world.stet, and then choice.stet, energy.stet and history.stet. change.stet and journal.stet have the viewer's changes, row.stet their rows, and saved.stet their form in storage.
- **scene/** draws it, starting from picture.stet. There are no images or meshes, since each shape is cut out of a quad by its shader.
- **The other files** are the page. app.stet puts it together, session.stet has its state, and stage.stet its frame loop. hand.stet takes the pointer, aim.stet the keys, and following.stet keeps the view on an animal. captions.stet words the caption. player.stet keeps the history in step with the journal, logbook.stet shows the journal, and keeping.stet stores it.
- **Tests** are beside the module that they test, and those of the layouts are in layout.tests. What they share is in helpers/.

The page uses Stet's look, icons, dialog and its sheet, toasts, tooltips, shortcuts, gestures, zoom buttons, long lists and extra/undo. It leaves extra/zoomable's frame, which would enlarge the canvas's pixels where the shaders can redraw them sharply, and which takes the drags that paint. The journal isn't a dialog's sheet, which would lock the land, or an extra/data_table, since it's a list with one fixed order. It's kept by `storage.watch` and not in a slot, which stops following other tabs once a save has failed. That failure is a line and not a toast, since it has to go when a save works.
