# Stay for the Dark

A polar forest slips into months of night. Each autumn, each of its plant eaters chooses between a long walk north to the sun (amber) and a lean winter at home (teal). Walkers wear roads into the land. Stayers huddle on the fern beds that stand above the snow, and the more that leave, the longer those beds last. A year takes a minute and a half.

- **Paint** fern beds, raise crags, flood the way, or clear it again.
- **Scrub** through the seasons, or jump to any year. Painting the past changes all that follows.
- **Choose the winter:** mild, ordinary or bitter. The year is lived again to show what would have happened.
- **Take it back.** The journal lists your changes, with a switch for each row, and is kept in this browser. The strokes of one bed or wall share a row. Undo and Redo go a stroke at a time, back as far as the page's opening.
- **Watch** one dinosaur, to follow it and see what it's weighing. Scroll or pinch to zoom, and press `?` for the keys.
- **With only a keyboard,** Tab to the land and aim with the arrows. Enter uses the tool there, and Shift with an arrow draws.

It's written in Stet, and needs a browser that has WebGPU.

    stet run      # serves it at http://127.0.0.1:8080
    stet prove    # proves the claims
    stet test     # runs the tests, some of them in Chromium

## The rules

Every proof is about a tick that finishes without a panic. That none panics is only tested, on generated painting and winters. Indexes, sums and the sizes of the land's lists are checked at run time wherever they aren't proved.

**Energy balances.** It's proved that the energy in ferns, in fat and spent as effort always adds up to all that has grown. Grazing, hatching, dying and a stray's arrival only move it, and effort takes from an animal's fat exactly what it adds to the total spent. The first ferns, and those that the viewer plants, count as growth. How fast ferns grow and how much an animal eats are only tested.

**Every step is paid for in fat,** whether the animal is traveling or foraging. It's proved that in each tick, every animal that survives it has paid for living and for the paces that it moved, at no less than a road's price. Outside summer, when it may also pay for a yolk, it's proved to pay for nothing else but the cold and its growing. The price is proved to be above nothing for three paces or more, while a shuffle of one or two can round down to nothing. The prices themselves are only tested: a road takes off up to three tenths, and wading costs five times as much.

**Cold costs fat, and company takes off up to half of that.** An animal feels all of the weather's cold in full night, less in twilight and none in full day. Its companions are the others in its cell and the eight around it, as the tick begins. It's proved that each tick charges every survivor for that cold with just those companions, and that a cold of 10 or more out of 100 always costs something. It's also proved that any company lowers that cost, that five companions halve it, rounding down, and that no crowd saves more. How much it costs is only tested.

**Ferns don't grow in the dark.** It's proved that in any tick, a cell in full night gains no ferns, unless an animal dies on it and leaves its fat there. A bed that's planted by night still comes half grown. Where and when it's night is only tested, as is that ferns do grow in the light.

**Each animal keeps its own fat.** It's proved that there's one account for each living animal, and that no id is shared or used again. An animal feeds, walks and grows on its own account alone, and gains a mouthful in a tick at most. The exception is a stray or one of the first animals, which arrives with no fat and takes its first from the ferns within 250 paces. A death leaves each survivor just the fat that it had, and a hatchling's fat all comes from its own parent. When an animal nests or dies of old age is only tested.

**An animal decides from what it knows.** The choice is a function of its fat, its size, its last winter and its neighbors. These are proved of that function:
- An animal with under a quarter of its fat stays. Any other walks just when its four reasons add up in favor.
- More fat or a larger body counts for walking, and never turns a walker into a stayer.
- A bad winter counts against what the animal did then, and a good one counts for it.
- Each of the first four neighbors to leave counts for walking. After that, further departures never turn a stayer into a walker.

It's also proved that each tick hands that function the animal's own fat, size and memory, and as many neighbors as are within 700 paces, and that the answer becomes its plan. The count of those who are leaving is proved right for the herd that it's given, and it's only tested that a tick gives it the right one. The distance is an estimate, which is tested to be within a twentieth.

**Nobody knows the coming weather.** It's proved that all of a year's choices are made in its autumn, and that choosing another winter for that year or a later one changes nothing in the world until they're all made. That a choice ignores even the weather of its own day is only tested.

**A plan lasts until the new year, and is then remembered.** It's proved that every animal has a plan from its moment in autumn until the new year, and that the plan doesn't change. It then remembers that plan, and how lean it was at its leanest since choosing. Nothing else changes a memory, and a hatchling or a stray starts with none. That a walker really sets out, arrives and turns for home is only tested, as is turning fat into a percentage.

**The past is the same on every return.** The seed, the chosen winters and the viewer's painting define one world for each tick. It's proved that the history gives exactly that world, however it was played or scrubbed to get there, and that a jump which is taken a few steps at a time gains ground with each, by a tick or by some of a tick's dabs. The chart of the years is proved to be that of the furthest world that's been lived, and to lose nothing by scrubbing. It's also proved that a dab lands on the date that's shown, even while the world is still catching up with it, that it changes no earlier tick, and that neither painting nor choosing a winter loses any other dab or winter. That the definition matches a plain replay, that the slider asks for the right tick, and that the picture is then the same, is only tested. Wind, snowflakes, pterosaurs and the southern lights follow the clock, and don't rewind.

**Nobody crosses a wall of crags.** It's proved that a tick moves an animal by one step at most, which is shorter than a cell and never leads from open ground or water onto a crag. Such a step can't leave a pen of any shape, even if its wall is one cell thick and touches only at the corners. Painting moves nobody, a hatchling starts where an older animal stands, and a stray comes in at the northern edge. An animal that has a crag raised under it can only move toward the nearest cell that isn't one. That it does get down, on the side of a wall that it was nearer to, is only tested, as is that the first animals start on open ground.

**A stroke paints its path on the land.** The path is straight from each of the pointer's positions to the next. Every cell of the land that it passes over is painted, right up to the horizon and the other edges, at any speed or zoom. No cell is painted beyond the brush's reach from that path, however sharply it turns or wavers, though dabs are rounded to whole paces and so may be up to three off it. The part in the sky or beyond an edge paints nothing, and neither does a pinch or Watch. It's proved that a dab paints every cell in its brush's reach and no other, that this includes the cell of any place within 60 paces, and that planting ferns moves no crag or water. Where the dabs fall is only tested, since paths are in floats: on generated paths, that they leave no cell bare, keep to the path and wall off the north, and in the browser, that the mouse and a finger give those paths.

**Clear leaves ordinary ground.** It takes away crags, water and fern beds, whether painted or the land's own. What's left is the soil that the place would have had at the start with no bed on it, never poorer or richer. That's proved, whatever was painted there before, and so is that Clear leaves ferns, fat, roads and refuges as they are. It's also proved that a dab leaves no trace but on the ground and the ferns. So clearing ordinary ground changes nothing that follows, and nor does a wall on such ground that's cleared in the tick when it was raised. That the herd finds its ways again within four ticks of a real change is only tested.

**Every departure leaves more for those who stay.** This is about the trend, and needn't hold for each single animal. One's leaving also changes where the others wander, so the forest may have a few thousandths less at midwinter after one more departure. It's proved that, apart from a newcomer's first meal, an animal eats only from the cell that it stands on, so one that has left takes nothing from the forest. The rest is only tested, on six seeds and in each kind of winter: each further quarter of the walkers leaves more ferns in the forest at midwinter, and the same stayers fatter.

**Planting the forest helps those who stay.** This is only tested, with beds from 150 to 900 paces apart: in bitter winters fewer stayers starve, they get less lean, and more of them remember a good winter. It needn't make more of them stay, since fat argues for walking. It's also only tested, on the page's own seed, that the herd stays divided and all three kinds live on for eight years, and that closing a pass moves its road.

**The world is made of the changes that are on.** A change is one stroke, or one choice of a different winter. It's proved that the history always has just the dabs of the strokes that are on, each on its own tick and in their order, and then those of a stroke that's being drawn. Of a year's chosen winters that are on, it has the last made. So it's proved that any two journals with the same changes on give the same world at every date, and one that's off or undone leaves no trace. Energy balances in all of those worlds. Where the pointer and the keys end a stroke is only tested, as are the list's words and order, the chart's marks, and that the picture, figures and card follow.

**One bed has one row.** A stroke shares the row at the top of the list when both use the same brush and no other, they're dated in the same season of the same year, and the stroke touches the row. That is, one of its dabs is within twice the brush's reach of a dab of any stroke in the row. A row counts its strokes, has the date of the last made, and has one switch for them all. It's proved that a stroke which doesn't touch the top row never joins it, that chosen winters never share one, and that a row's strokes always have one brush, one season and year, and are all on or all off. It's also proved that sharing a row changes nothing in the world. That a stroke does join whenever it may is only tested, as are the list's rows, counts and dates.

**What's taken back can be put back.** It's proved that Undo straight after a stroke, a winter, a switch or Start over gives back the journal as it was. So does Undo and then Redo, or a switch off and on again. It's also proved that a switch flips all of its own row and alters nothing else, that anything new ends Redo, that Undo, Redo and the switches leave the date and the play alone, and that Undo and Redo do nothing once a stroke has its first dab. That they also wait between the press and that dab, that Undo goes on back to the page's opening, and that the view stays, is only tested.

**The journal is kept.** It's proved that a journal reads back as it was written, rows and all, and that taking one up leaves nothing to undo or redo. The rest is only tested. A reload gives the same journal and world, paused at the date of the change at the top of the list. When another tab alters the journal, this one follows. If it can't be saved, the page says so and loses nothing. If it can't be read, the page says so and opens an untouched world.

Nothing about the drawing is proved. site/src/app.tests opens the page on a software GPU, and looks in the picture for the animals, plants, crags, water, roads, refuges, bones, snow and sky. It's also only tested that a touch picks the dinosaur that's seen there, that the card keeps to that animal when the past changes, that the keys do what the pointer does, that a phone can show the whole land, that no control covers another, and that the winter's buttons leave the caption clear. That the scrubber's thumb clears the seasons' names was only looked at. It hasn't been run on a real GPU.

## Where the brief was silent

- North is to the right. The night spreads from the left, and never reaches the far pasture.
- A few leaving neighbors draw an animal along, but an emptying forest tempts it to stay.
- Ferns never vanish, since their energy has to balance. Snow, rock and water only put them out of reach, and a cleared bed stands until it's eaten.
- Ferns don't take root on crags or water. The ground has to be cleared first.
- To stay is not to set out. An animal that's shut out of the forest may stay where it is, even in the sun, and counts as a stayer in the headcount and the chart. The winter's caption counts it by where it stands.
- When the view is zoomed in, a drag that runs out of the picture goes on painting the land that's out of sight.
- A finger's tap on the land is one dab, where it lifts.
- Painting the past keeps whatever was painted later.
- A stroke joins the journal when it ends. So a winter, a switch, Start over or another tab's change that comes in mid-stroke goes before it, and leaves it whole.
- A second finger or an interrupted touch ends a stroke, and so does leaving the land while Shift is down. An Enter that's held down is one change.
- A pointer's stroke is one change even if the brush is changed on the way, and its row names each brush. What the keys paint meanwhile is part of it.
- A stroke doesn't share a row that's switched off, since one switch would then hide the stroke or bring the row back. It starts a row of its own, and the two stay apart when both are on.
- Whether two dabs touch goes by the exact distance, and not by the estimate that the animals use.
- Undo and Redo name the one stroke that they took back or put back, with no count. For a switch they name the whole row.
- The rows of a journal that was saved before they could be shared stay apart, though a new stroke may join the top one.
- Start over leaves the film playing if it was. On an empty journal it only goes to the opening date, and isn't a step to undo.
- If another tab alters the journal while this one has changes that it couldn't save, this one follows and keeps those on top. Such a stroke goes on sharing a row only if it still may. Switches, Undos and a Start over that it couldn't save give way to the other tab's journal.
- A saved row with two brushes, seasons or switches makes the journal unreadable. Whether a saved row's strokes touch isn't checked again.
- A saved journal that can't be read is replaced at the next change or Start over. If it's damaged while the page is open, the page says so and keeps its own.
- An upright phone opens on the forest. Zooming out from there narrows the land until all of it shows.
- A kind that falls below six is joined in summer by strays from the north.
- Trees are only scenery.
- The history keeps a world for each year that's been lived, which is about 150 KB.
- A dab takes 14 bytes of the browser's 5 MB, so a thousand walls take a sixth of it. A browser has no lock on that storage, so of two tabs that save within a few milliseconds, the later wins.

## The code

It's all in site/src.

- **rules/** is the world, in whole numbers. Start with world.stet, and then choice.stet, energy.stet and history.stet. change.stet and journal.stet have the viewer's changes, row.stet their rows, and saved.stet their form in storage.
- **scene/** draws it. Start with picture.stet. There are no images or meshes, since each shape is cut out of a quad by its shader.
- The rest is the page. session.stet has its state, stage.stet the frame loop, and app.stet the layout. hand.stet takes the pointer, and aim.stet the keys. player.stet keeps the history in step with the journal, logbook.stet shows the journal, and keeping.stet stores it.

The page uses Stet's look, icons, dialog, toasts, tooltips, shortcuts, gestures, zoom buttons, long lists and extra/undo. It leaves extra/zoomable's frame, which would enlarge the canvas's pixels where the shaders can redraw them sharply, and which takes the drags that paint. The journal isn't a dialog's sheet, which would lock the land, or an extra/data_table, since it's a list with one fixed order. It's kept by `storage.watch` and not in a slot, which stops following other tabs once a save has failed. That failure is a line and not a toast, since it has to go when a save works.
