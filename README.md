# Stay for the Dark

A polar forest slips into months of night. Each autumn, each of its plant eaters chooses between a long walk north to the sun (amber) and a lean winter at home (teal). Walkers wear roads into the land. Stayers huddle on the fern beds that stand above the snow, and the more that leave, the longer those beds last. A year takes a minute and a half.

- **Paint** fern beds, raise crags, flood the way, or clear it again.
- **Scrub** through the seasons, or jump to any year. Painting the past changes all that follows.
- **Choose the winter:** mild, ordinary or bitter. The year is lived again to show what would have happened.
- **Watch** one dinosaur, to follow it and see what it's weighing. Scroll or pinch to zoom, and press `?` for the keys.

It's written in Stet, and needs a browser that has WebGPU.

    stet run      # serves it at http://127.0.0.1:8080
    stet prove    # proves the claims
    stet test     # runs the tests, some of them in Chromium

## The rules

**Energy balances.** It's proved that the energy in ferns, in fat and spent as effort always adds up to all that has grown. Grazing, hatching and dying only move it, effort takes from an animal's fat exactly what it adds to the total spent, and there's one fat account for each living animal. The first ferns, and those that the viewer plants, count as growth. How much an animal eats or a step costs is only tested.

**An animal decides from what it knows.** The choice is a function of its fat, its size, its last winter and its neighbors. These are proved of that function:
- An animal with under a quarter of its fat stays. Any other walks just when its four reasons add up in favor.
- More fat or a larger body never turns a walker into a stayer.
- A bad winter counts against what the animal did then, and a good one counts for it.
- Once four neighbors are leaving, further departures never turn a stayer into a walker.

The world is handed its weather one tick at a time, and the code that makes choices isn't given any. That choices don't depend on the weather, and that the right neighbors are counted, is only tested.

**The past is the same on every return.** The seed, the chosen winters and the viewer's painting define one world for each tick. It's proved that the history gives exactly that world, however it was played or scrubbed to get there. It's also proved that painting changes no earlier tick, and that choosing a winter changes no earlier year. These proofs assume that a step of the world finishes without a panic. That the slider asks for the right tick, and that the picture is then the same, is only tested. Wind, snowflakes, pterosaurs and the southern lights follow the clock, and don't rewind.

**Nobody walks onto a crag.** It's proved that a step from open ground or water never ends on one. An animal that has a crag raised under it may climb down. That a wall holds a whole herd is only tested.

**A stroke paints its path on the land.** The path is straight from each of the pointer's positions to the next. All of it that's on the land is painted, right up to the horizon and the other edges, at any speed or zoom. The part in the sky or beyond an edge paints nothing, and neither does a pinch or Watch. This is only tested: on generated paths, that the dabs leave no gaps, keep to the path and wall off the north, and in the browser, that the mouse and a finger give those paths.

One question is open. No ground should be painted beyond the brush's reach from the path, but a stroke that stays on the land is also meant to keep its present shape, which can round off a sharp corner by some 60 paces. That's under two thirds of a cell. So a stroke rounds its corners until it's first off the land, and keeps to its path from then on.

**Every departure leaves more for those who stay.** This is only tested, by living one winter with and without its walkers. It's also only tested that the herd stays divided and all three kinds live on for eight years, and that closing a pass or planting the forest changes what they do.

Nothing about the drawing is proved. site/src/app.tests opens the page on a software GPU, and looks in the picture for the animals, plants, crags, water, roads, refuges, bones, snow and sky. It hasn't been run on a real GPU.

## Where the brief was silent

- North is to the right. The night spreads from the left, and never reaches the far pasture.
- A few leaving neighbors draw an animal along, but an emptying forest tempts it to stay.
- Ferns never vanish, since their energy has to balance. Snow, rock and water only put them out of reach, and a cleared bed stands until it's eaten.
- When the view is zoomed in, a drag that runs out of the picture goes on painting the land that's out of sight.
- A finger's tap on the land is one dab, where it lifts.
- Painting the past keeps whatever was painted later.
- A kind that falls below six is joined in summer by strays from the north.
- Trees are only scenery, and nothing is saved between visits.

## The code

It's all in site/src.

- **rules/** is the world, in whole numbers. Start with world.stet, and then choice.stet, energy.stet and history.stet.
- **scene/** draws it. Start with picture.stet. There are no images or meshes, since each shape is cut out of a quad by its shader.
- The rest is the page. session.stet has its state, stage.stet the frame loop, and app.stet the layout.

The page uses Stet's look, icons, dialog, tooltips, shortcuts, gestures and zoom buttons. It leaves extra/zoomable's frame, which would enlarge the canvas's pixels where the shaders can redraw them sharply, and which takes the drags that paint. It leaves extra/undo, since the history is a replay and not a stack of copies.
