# Stay for the Dark

A polar forest slips into months of night. Each autumn, each of its plant eaters chooses between a long walk north to the sun (amber) and a lean winter at home (teal). Walkers wear roads into the land. Stayers huddle on the fern beds that stand above the snow, and the more that leave, the longer those beds last. A year takes a minute and a half.

- **Paint** fern beds, raise crags, flood the way, or clear it again.
- **Scrub** through the seasons, or jump to any year. Painting the past changes all that follows.
- **Choose the winter:** mild, ordinary or bitter. The year is lived again to show what would have happened.
- **Take it back.** The journal lists your changes, with a switch for each row, and is kept in this browser. The strokes of one bed or wall share a row. Undo and Redo go a stroke at a time, back as far as the page's opening or another tab's last change.
- **Watch** one dinosaur, to follow it and see what it's weighing. Scroll or pinch to zoom, and press `?` for the keys.
- **With only a keyboard,** Tab to the land and aim with the arrows. Enter uses the tool there, and Shift with an arrow draws.

It's written in Stet, and needs a browser that has WebGPU.

    stet run      # serves it at http://127.0.0.1:8080
    stet prove    # proves the claims
    stet test     # runs the tests, some of them in Chromium

## The rules

A *tick* is half a day, and a *cell* is a square of land 100 paces across. A *dab* is one touch of a brush, and a *stroke* is the dabs from a press to its lift.

Three gaps apply to all of the rules:
- The proofs are about the world and the journal. That the page hands them the right clicks, keys and dates, and shows the right picture, figures, list and card, is only tested.
- They hold when nothing panics. That no tick panics is only tested, on generated painting and winters. Indexes and sums that aren't proved safe are checked at run time.
- A step's length, a neighbor's distance and a brush's reach are estimates, which are tested to be within a twentieth.

### The world

**Energy balances.** The energy in ferns, in fat and spent as effort always adds up to all that has grown.
- Proved: that sum. Grazing, hatching, dying and a stray's arrival add no energy, and effort takes from an animal's fat just what it adds to the total spent. The first ferns, and those that you plant, count as growth.
- Only tested: how fast ferns grow, and how much an animal eats.

**Every step is paid for in fat,** whether the animal is traveling or foraging.
- Proved: each animal that survives a tick has paid for living and for the paces that it moved, at no less than a road's price. Three paces or more always cost something, though one or two may be free. Outside summer, when it may nest, it pays for nothing else but the cold and its growing.
- Only tested: the prices. A road takes off up to three tenths, and wading costs five times as much.

**Cold costs fat, and company takes off up to half of that.** An animal feels all of the cold in full night, less in twilight and none in full day. Its companions are the others in its cell and the eight around it, as the tick begins.
- Proved: each tick charges every survivor for the cold that it feels, with just those companions. Feeling 10 or more out of 100 always costs something. Any company lowers the cost, five companions halve it, and no crowd saves more.
- Only tested: how much it costs.

**Ferns don't grow in the dark,** though a bed that you plant by night still comes half grown.
- Proved: a cell in full night gains no ferns in a tick, unless an animal dies on it and leaves its fat there.
- Only tested: where and when it's night, and that ferns do grow in the light.

**Each animal keeps its own fat.** A stray, or one of the first animals, arrives with none, and takes its first meal from the ferns within 250 paces.
- Proved: each living animal has its own fat, and an id that's never shared or used again. It feeds, walks and grows on that fat alone, and after its first meal it gains at most a mouthful in a tick. A death leaves the others' fat as it was, and a hatchling's all comes from its own parent.
- Only tested: when an animal nests, or dies of old age.

**An animal decides from what it knows:** its fat, its size, its last winter and its neighbors within 700 paces.
- Proved: it's given its own fat, size and memory, and the right number of neighbors, and what it chooses becomes its plan. It chooses like this:
  - With under a quarter of its fat, it stays. Otherwise it walks just when its four reasons add up in favor.
  - More fat or a larger body counts for walking, and never turns a walker into a stayer.
  - A bad winter counts against what it did then, and a good one counts for it.
  - Each of the first four neighbors to leave counts for walking. Further departures never turn a stayer into a walker.
- Only tested: that it's told rightly how many of those neighbors are leaving.

**Nobody knows the coming weather.**
- Proved: all of a year's choices are made in its autumn. Choosing another winter for that year, or a later one, changes nothing until they're all made.
- Only tested: that a choice ignores even the weather of its own day.

**A plan lasts until the new year, and is then remembered.**
- Proved: every animal keeps one plan from its moment in autumn until the new year. It then remembers that plan, and how lean it got after choosing. Nothing else changes a memory, and a hatchling or a stray starts with none.
- Only tested: that a walker really sets out, arrives and turns for home, and that fat is rightly turned into a percentage.

**The past is the same on every return.** Wind, snowflakes, pterosaurs and the southern lights follow the clock, and don't rewind.
- Proved: the seed, the chosen winters and your painting define one world for each tick, and you get exactly that world, however you play or scrub to it. A long jump ahead keeps gaining ground. The chart's counts are those of the furthest date that's been lived, and scrubbing loses none of them.
- Only tested: that this world matches a plain replay.

**Every animal that starves after a choice is in the chart exactly once.** It counts against its last choice, in that year's bar, even if it starves in the next summer. One that has never chosen is in no bar, and old age isn't starving. The summer's caption counts all who have starved since the new year, young included.
- Proved: when the starved are counted, each animal with no fat adds one to the bar of its last choice, if it has made one, and one to the year's total. No other animal adds anything. Every animal with no fat is buried.
- Only tested: that whole ticks count each death just once, that the total starts again at the new year, and the counts of who walked and stayed.

**The captions go by where the animals stand.** In autumn a walker has left only while it's north of the forest, at x = 3500 or beyond, and more ferns are promised only if one has left and somebody stays. In winter the pasture is reached by whoever stands at x = 7600 or beyond, and by a walker that has arrived and not yet turned for home. An empty land says that strays may come, unless no part of its northern edge is open ground.
- Proved: those two counts, and that the edge is taken as closed just when a stray has no way in.
- Only tested: the sentences, and that they read well for one animal and for none.

**Nobody crosses a wall of crags.** An animal that has crags raised under it climbs down on the nearer side, which may be the far one.
- Proved: an animal takes at most one step in a tick, which is shorter than a cell and never leads onto a crag from open ground or water. So it can't leave a pen of any shape, even if the wall is one cell thick and touches only at the corners. On a crag, it can only move toward the nearest cell that isn't one. Painting moves nobody, a hatchling starts where an older animal stands, and a stray comes in at the northern edge.
- Only tested: that an animal on a crag does get down, and that the first animals start on open ground.

**Every departure leaves more for those who stay.** That's the trend, and needn't hold for each single animal. One's leaving also changes where the others wander, so one more departure may leave a few thousandths less at midwinter.
- Proved: after its first meal, an animal eats only from the cell that it stands on. So one that has left takes nothing from the forest.
- Only tested: the trend itself, on six seeds and in each kind of winter. Each further quarter of the walkers leaves more ferns in the forest at midwinter, and the same stayers fatter.

**Planting the forest helps those who stay.** It needn't make more of them stay, since fat argues for walking.
- Only tested, with beds from 150 to 900 paces apart: in bitter winters fewer stayers starve, they get less lean, and more of them remember a good winter.

It's also only tested, on the page's own seed, that the herd stays divided and all three kinds live on for eight years, and that closing a pass moves its road.

### Your changes

**A stroke paints its path on the land,** which runs straight from each of the pointer's positions to the next. It paints every cell under that path, right up to the horizon and the other edges, at any speed or zoom. It paints none beyond the brush's reach from it, give or take three paces. The part in the sky or beyond an edge paints nothing, and neither does a pinch or Watch.
- Proved: a dab paints every cell in its brush's reach and no other, which includes the cell of any place within 60 paces. Planting ferns moves no crag or water. A dab lands on the date that's shown, even while the world is catching up with it, and changes no earlier date.
- Only tested: where the dabs fall, and so that a stroke leaves no gap and keeps to its path.

**Clear leaves ordinary ground.** It takes away crags, water and fern beds, whether painted or the land's own.
- Proved: whatever was painted there, what's left is the soil that the place would have had at the start with no bed on it. Standing ferns, fat, roads and refuges stay as they are. So clearing ordinary ground changes nothing that follows, and nor does a wall on such ground that's cleared in the tick when it was raised.
- Only tested: that the herd finds its ways again within four ticks of a real change.

**The world is made of the changes that are on.** A change is one stroke, or one choice of a different winter.
- Proved: the world has just the dabs of the strokes that are on, each on its own date and in their order, and then those of a stroke that's being drawn. Of a year's chosen winters that are on, the last made counts. So the same changes, in the same order, give the same world at every date, and one that's off or undone leaves no trace.
- Only tested: where the pointer and the keys end a stroke.

**One bed has one row.** A stroke joins the row at the top of the list if that row is on, both use the same brush and no other, they're dated in the same season of the same year, and they touch. They touch if one of the stroke's dabs is within twice the brush's reach of any dab in the row. A row counts its strokes, has the date of the last made, and has one switch. A stroke's date is that of its first dab.
- Proved: sharing a row changes nothing in the world. A new stroke that doesn't touch the top row never joins it, and chosen winters never share one. Strokes that share a row have one brush, are dated in one season of one year, and are all on or all off.
- Only tested: that a stroke does join whenever it may, and each row's count and date.

**What's taken back can be put back,** until you reload or another tab alters the journal. Either of those leaves nothing to undo or redo.
- Proved: Undo straight after a stroke, a winter, a switch or Start over gives back the journal as it was. So does Undo and then Redo, or a switch off and on again. A switch flips all of its own row and nothing else, and anything new ends Redo. Undo, Redo and the switches leave the date and the play alone. Undo and Redo do nothing between a stroke's first dab and its end.
- Only tested: that Undo goes on back through many steps, that it also waits between a press and the first dab, and that the view stays.

**The journal is kept** in this browser. A reload gives the same journal and world, paused at the date of the top row. When another tab alters the journal, this one follows. If it can't be saved, the page says so, and keeps your changes only until it's reloaded or closed. If it can't be read, the page says so and opens an untouched world.
- Proved: only that the text which is written for a journal reads back as the same journal, rows and all.
- Only tested: all the rest, including the saving itself.

### The picture and the layout

Nothing here is proved, and the page hasn't been run on a real GPU. site/src/app.tests opens it on a software one, and looks in the picture for the animals, plants, crags, water, roads, refuges, bones, snow and sky.

It's also tested that a touch picks the dinosaur that's seen there, that the card keeps to that animal when the past changes, that the keys do what the pointer does, and that a phone can show the whole land. That the scrubber's thumb clears the seasons' names was only looked at.

**The page fits a phone,** from 320 by 460 upright and from 568 by 280 sideways. The picture has at least half of the height, and no control covers another. With the card and the journal closed, all of the caption can be read, and an open journal leaves at least half of the picture. On a small screen the title and the hint go, and the chart and the figures are on a sheet that's one tap away. This is tested on both sides of each change of layout and at some other sizes, with emulated touch and not on a real phone.

**The view keeps a followed animal in sight,** with the ring at its feet, and clear of the card, the journal and the controls. It takes the clear place that's nearest to the middle, and avoids the caption if it can. This is tested on 15 phones at the closest zoom, on two at each speed, and with generated panels.

## Limits

- **A followed animal may stay covered** where the land's edge stops the view, as it does when all of the land shows. A tree may also stand in front of it.
- **No stray can come** while the whole northern edge is water or crags, so an empty land stays empty until some is cleared. Each stray tries one place by chance, so a narrow gap may take several summers to find.
- **Two tabs** share one journal. Start over in one empties the other with no message and no Undo, and a change in that one then ends the first one's Undo too.
- **An unreadable journal** isn't set aside. The next change in any tab replaces it, and another tab that still had the good rows then drops them.
- **An unsaved journal** is lost on reloading or closing, with no warning beyond the line that says it couldn't be saved.
- **A reload** pauses at the first dab of the last stroke. If that was drawn while the film played, the rest of it shows only as time goes on.
- **While the world is catching up,** as after a long jump or a reload, the date is already the one that was asked for. The picture, caption and figures are still those of earlier dates, and nothing says so.
- **In a wide lake,** an animal that's far from the shore may stand still and starve.
- **The chart's numbers** are in a tooltip, which a finger can't open.

## Where the brief was silent

- North is to the right. The night spreads from the left, and never reaches the far pasture.
- A few leaving neighbors draw an animal along, but an emptying forest tempts it to stay.
- Ferns never vanish, since their energy has to balance. Snow, rock and water only put them out of reach, and a cleared bed stands until it's eaten.
- Ferns don't take root on crags or water. The ground has to be cleared first.
- To stay is not to set out. An animal that's shut out of the forest may stay where it is, even in the sun, and counts as a stayer in the headcount and the chart. The winter's caption counts it by where it stands.
- An animal that runs out of fat on the day that it would have died of old age has starved.
- When the view is zoomed in, a drag that runs out of the picture goes on painting the land that's out of sight.
- A finger's tap on the land is one dab, where it lifts.
- Painting the past keeps whatever was painted later.
- A stroke joins the journal when it ends. So a winter, a switch, Start over or another tab's change that comes in mid-stroke goes before it, and leaves it whole.
- A second finger or an interrupted touch ends a stroke, and so does leaving the land while Shift is down. An Enter that's held down is one change.
- A pointer's stroke is one change even if the brush is changed on the way, and its row names each brush. What the keys paint meanwhile is part of it.
- A stroke doesn't share a row that's switched off, since one switch would then hide the stroke or bring the row back. It starts a row of its own, and the two stay apart when both are on.
- Whether two dabs touch goes by the exact distance, and not by the estimate that the animals use.
- Undo and Redo name the one stroke that they took back or put back, with no count. For a switch they name the whole row.
- The rows of a journal that was saved before they could be shared stay apart, though a new stroke may join the top one.
- Start over leaves the film playing if it was. On an empty journal it only goes to the opening date, and isn't a step to undo.
- If another tab alters the journal while this one has changes that it couldn't save, this one follows and keeps those on top. Such a stroke goes on sharing a row only if it still may. Switches, Undos and a Start over that it couldn't save give way to the other tab's journal.
- A saved row with two brushes, seasons or switches makes the journal unreadable. Whether a saved row's strokes touch isn't checked again.
- A saved journal that can't be read is replaced at the next change or Start over. If it's damaged while the page is open, the page says so and keeps its own.
- An upright phone opens on the forest. Zooming out from there narrows the land until all of it shows.
- A kind that falls below six is joined in summer by strays from the north.
- Trees are only scenery.
- The history keeps a world for each year that's been lived, which is about 150 KB.
- A dab takes 14 bytes of the browser's 5 MB, so a thousand walls take a sixth of it. A browser has no lock on that storage, so of two tabs that save within a few milliseconds, the later wins.

## The code

It's all in site/src.

- **rules/** is the world, in whole numbers. Start with world.stet, and then choice.stet, energy.stet and history.stet. change.stet and journal.stet have the viewer's changes, row.stet their rows, and saved.stet their form in storage.
- **scene/** draws it. Start with picture.stet, and see sight.stet for how the view follows an animal. There are no images or meshes, since each shape is cut out of a quad by its shader.
- The rest is the page. session.stet has its state, stage.stet the frame loop, and app.stet the layout. hand.stet takes the pointer, and aim.stet the keys. player.stet keeps the history in step with the journal, logbook.stet shows the journal, and keeping.stet stores it.

The page uses Stet's look, icons, dialog and its sheet, toasts, tooltips, shortcuts, gestures, zoom buttons, long lists and extra/undo. It leaves extra/zoomable's frame, which would enlarge the canvas's pixels where the shaders can redraw them sharply, and which takes the drags that paint. The journal isn't a dialog's sheet, which would lock the land, or an extra/data_table, since it's a list with one fixed order. It's kept by `storage.watch` and not in a slot, which stops following other tabs once a save has failed. That failure is a line and not a toast, since it has to go when a save works.
