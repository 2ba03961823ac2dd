@import "stet/look";
@palette { color: #59e4ed; gray: cool }

:root {
  --font-size: 14px;
  --font-heading: "Iowan Old Style", Palatino, Georgia, serif;
  --night: #080d1c;
  --glass: rgb(8 13 28 / 0.78);
  --stay: #59e4ed;
  --walk: #ffa238;
  --highlight: #33446f;

  /* The room that one box leaves for another. The zoom buttons are Stet's own, and are 104px wide
     and 8px from the right edge. The winter's buttons are above the panels. */
  --edge: 8px;
  --panel-gap: 6px;
  --zoom-room: calc(104px + var(--edge));
  --winter-room: 58px;
}

html, body { margin: 0; height: 100%; overflow: hidden; background: var(--night); }
main { position: fixed; inset: 0; display: flex; flex-direction: column; background: var(--night); }
p { margin: 0; }
.stay { color: var(--stay); }
.walk { color: var(--walk); }

/* The world */

.stage { position: relative; flex: 1; min-height: 0; anchor-name: --stage; }
canvas { position: absolute; inset: 0; width: 100%; height: 100%; touch-action: none; cursor: crosshair; }
canvas.watching { cursor: grab; }
canvas:focus-visible { outline-offset: -3px; }
.notice { position: absolute; inset: 45% 0 auto; text-align: center; }

.title { position: absolute; top: 12px; left: 18px; right: 18px; color: white; pointer-events: none; text-shadow: 0 1px 3px #000c, 0 0 14px #0009; }
.title h1 { margin: 0; font: 400 clamp(20px, 2.3vw, 34px)/1.2 var(--font-heading); letter-spacing: 0.02em; }
/* The caption wraps short of the winter's buttons, which are about 19em wide. */
.caption { max-width: min(46em, 100% - 21em); }
.winter { position: absolute; top: 12px; right: 14px; display: flex; align-items: center; gap: 8px; padding: 3px 3px 3px 10px; border-radius: 10px; color: white; background: var(--glass); }
.compass { position: absolute; bottom: 6px; font-size: 11px; letter-spacing: 0.06em; color: white; pointer-events: none; text-shadow: 0 0 4px black, 0 1px 2px black; }
.south { left: 16px; }
.north { right: calc(var(--zoom-room) + 16px); }
.hint, .trouble, .toast { padding: 2px 12px; border-radius: 12px; font-size: 12px; color: white; background: var(--glass); pointer-events: none; }
.hint { position: absolute; bottom: 8px; left: 50%; translate: -50%; white-space: nowrap; }
.hint.for-keys, canvas:focus-visible ~ .hint { display: none; }
canvas:focus-visible ~ .hint.for-keys { display: block; }

.trouble { position: absolute; bottom: 46px; left: var(--edge); max-width: calc(100% - 2 * var(--edge)); background: #7a1f2bee; }

/* The latest toast takes the hint's place, where it covers no control and stops no stroke. */
.toasts { --left: 50%; width: max-content; max-width: calc(100vw - var(--edge) - var(--zoom-room) - 16px); pointer-events: none; }
.toast { min-height: 0; margin: 0; background: var(--highlight); }
.toast ~ .toast, .toast-dismiss { display: none; }
main:has(.toast) .hint { visibility: hidden; }
@supports (anchor-name: --stage) {
  .toasts { --toasts-inset: auto auto calc(anchor(--stage bottom) + 8px) var(--left); translate: -50%; }
}

/* The panels over the world share one corner, and scroll when they're short of room. */

.panels { position: absolute; inset: var(--winter-room) 14px 48px var(--edge); display: flex; flex-direction: column; align-items: end; gap: var(--panel-gap); pointer-events: none; }
.panels > * { width: 310px; min-height: 0; border-radius: 10px; font-size: 13px; color: white; background: rgb(8 13 28 / 0.88); pointer-events: auto; }

/* The journal */

.journal { display: flex; flex-direction: column; flex-shrink: 100; max-height: 300px; min-height: 130px; }
.journal header { display: flex; align-items: center; padding: 4px 6px 2px 14px; }
.journal h2 { flex: 1; min-width: 0; margin: 0; overflow: hidden; font: 17px/1.3 var(--font-heading); text-overflow: ellipsis; white-space: nowrap; }
.journal p { padding: 0 14px 12px; color: #b7c3e0; }
.journal ul { margin: 0 0 6px; padding: 0; overflow-y: auto; list-style: none; }
.change { display: flex; margin: 0; }
.change button { flex: 1; min-height: var(--control-height); padding-left: 14px; text-align: left; outline-offset: -2px; }
.change:hover { background: #ffffff14; }
.change label { display: flex; align-items: center; padding-inline: 12px; }
.change input { align-self: center; margin: 0; }
.change.off button { color: #93a1c4; text-decoration: line-through; }

/* The watched animal */

.watched { overflow-y: auto; padding: 10px 14px 12px; }
.watched button { float: right; margin: -4px -8px 0 0; }
.watched h2 { margin: 0; font: italic 19px/1.3 var(--font-heading); }
.watched h3 { float: left; margin: 8px 0 2px; font-size: 13px; }
.doing { color: #b7c3e0; }
.fat { display: flex; align-items: center; gap: 8px; }
.fat meter { flex: 1; width: auto; }
.poles { display: flex; justify-content: space-between; width: 84px; margin: 10px 0 0 auto; font-size: 11px; }
.reason { clear: both; display: flex; align-items: center; justify-content: space-between; }
.reason b { font-weight: 400; color: #93a1c4; }
.scale { position: relative; flex: none; width: 84px; height: 10px; background: linear-gradient(90deg, #ffffff14 49%, #fff8 49% 51%, #ffffff14 51%); }
.scale i { position: absolute; height: 100%; background: currentColor; }
.scale .walk { left: 50%; }
.scale .stay { right: 50%; }

/* The controls */

.dock { position: relative; display: grid; gap: 6px; padding: 10px 16px 8px; border-top: 1px solid #ffffff22; }
.transport, .shelf { display: flex; align-items: center; gap: 8px 14px; min-width: 0; }
.shelf { justify-content: space-between; }
main .segmented { flex: none; flex-wrap: nowrap; background: #151d36; }
main .segmented [aria-pressed="true"] { background: var(--highlight); color: white; }
.journal-buttons { display: flex; flex: none; }
.journal-buttons :disabled { background: none; }
.journal-buttons [aria-expanded="true"] { background: var(--highlight); color: white; }
.date { flex: none; width: 8.2em; font: 1.2em var(--font-heading); white-space: nowrap; }

.figures { display: flex; flex: none; gap: 14px; margin: 0; font-variant-numeric: tabular-nums; }
.figures dt { font-size: 11px; color: #93a1c4; white-space: nowrap; }
.figures dd { margin: 0; }
.headcount dd { font: 22px/1.15 var(--font-heading); }
.energy { gap: 6px; }
.energy dd { min-width: 6.4em; font-size: 12px; }

.scrubber { position: relative; flex: 1; min-width: 0; height: 30px; }
.scrubber input {
  appearance: none; display: block; width: 100%; height: 100%; margin: 0; border-radius: 15px; cursor: ew-resize;
  background: linear-gradient(90deg, #47772f, #55822c 20%, #a8641c 35%, #58306c 45%, #111c48 54%, #0c5a4c 62%, #111c48 71%, #6d4576 83%, #47772f 97%);
}
.scrubber input::-webkit-slider-runnable-track { height: 30px; background: none; border-image: none; }
.scrubber input::-moz-range-track, .scrubber input::-moz-range-progress { background: none; }

/* The thumb is two pointers, one above the seasons' names and one below. */
.scrubber { --thumb: conic-gradient(from -33deg at 50% 100%, white 66deg, transparent 68deg) top / 100% 11px no-repeat, conic-gradient(from 147deg at 50% 0, white 66deg, transparent 68deg) bottom / 100% 11px no-repeat; }
.scrubber input::-webkit-slider-thumb { appearance: none; margin-top: -3px; border: 0; border-image: none; width: 14px; height: 36px; border-radius: 2px; background: var(--thumb); box-shadow: none; outline: none; }
.scrubber input::-moz-range-thumb { width: 14px; height: 36px; border: 0; border-radius: 2px; background: var(--thumb); box-shadow: none; outline: none; }
.scrubber input:focus-visible { outline: 2px solid var(--ring); outline-offset: 2px; }
.seasons { position: absolute; inset: 0; display: flex; pointer-events: none; }
.seasons span { flex: 1; text-align: center; font-size: 11px; line-height: 30px; letter-spacing: 0.12em; text-transform: uppercase; color: #fffe; }
.seasons span + span { border-left: 1px solid #ffffff30; }

.years { display: flex; flex: none; width: 252px; height: 54px; }
.year { position: relative; display: block; width: 21px; padding: 2px 3px 0; border-radius: 4px; text-align: center; font-size: 10px; line-height: 14px; color: #93a1c4; }
.year[aria-pressed="true"] { background: var(--highlight); color: white; }
.year.changed { font-weight: 700; color: white; }
.year.changed::after { content: ""; position: absolute; top: -1px; left: calc(50% - 4px); width: 8px; height: 8px; rotate: 45deg; border: 1px solid var(--night); background: white; }
.bars { display: flex; flex-direction: column; justify-content: end; height: 37px; border-radius: 2px; overflow: hidden; background: #ffffff12; }
.bars i { display: block; background: currentColor; }
.bars .starved { opacity: 0.3; }

/* A small screen keeps the chart and the figures on a sheet. */

.figures-button { display: none; }
.figures-sheet { padding: 12px 14px; background: #111934; }
.figures-sheet header { display: flex; align-items: center; justify-content: space-between; margin: 0; }
.figures-sheet .years { flex-wrap: wrap; width: auto; height: auto; margin: 10px 0; }
.figures-sheet .year { flex: 1 0 calc(100% / 12); }
.figures-sheet .energy { flex-wrap: wrap; justify-content: space-between; }
.figures-sheet .energy dd { min-width: 0; }

/* The help */

.help { width: 36rem; background: #111934; }
.help h2 { font-weight: 400; outline: none; }
.help p, .help ul, .help dl { margin: 0.8em 0; }
.help dl { display: grid; grid-template-columns: repeat(auto-fill, minmax(11em, 1fr)); gap: 0 1.5em; }

/* Layouts

   The rules above are the desk's. The dock and the panels each have the other layouts that are
   listed here, and a window has just one from each list. So a layout only ever changes the desk's
   rules, and never another layout's. The tests try both sides of each size, from the list in
   src/helpers/screens.tests.

   The dock
     desk           over 980 wide, 360 high or more     two rows
     tablet         701 to 980 wide, 360 high or more   the journal's buttons go to a corner
     tall phone     360 to 700 wide, and tall enough    the scrubber and the chart get their own rows
     small screen   any other                           only the controls, upright or sideways

   The panels
     desk           over 700 wide and over 480 high    down the right side
     low window     over 560 wide and up to 480 high   beside the zoom buttons
     upright        any other                          over the upper part of the picture */

/* First, things give up width as the window narrows, whatever the layout. */

@media (width <= 1240px) {
  .tools span { display: none; }
}

/* A finger's larger controls may not fit in one row even on a desk. */
@media (width <= 980px), (pointer: coarse) {
  .shelf { flex-wrap: wrap; row-gap: 2px; }
}

/* The compass goes, and the hint and the toasts move into its corner to clear the zoom buttons. */
@media (width <= 700px) {
  :root { --winter-room: 54px; }
  .compass { display: none; }
  .hint { left: var(--edge); translate: none; font-size: 11px; padding-inline: 8px; }
  .toasts { --left: var(--edge); translate: none; }
  .toast { font-size: 11px; padding-inline: 8px; }
  .winter { top: var(--edge); right: var(--edge); padding-left: 3px; }
  .winter svg { display: none; }
  .winter button { padding-inline: 6px; }
  .title { left: 10px; }
  .headcount { gap: 8px; }
  .year { min-width: 0; }
}

/* The sheet's years take two rows, so that a finger still fits each. */
@media (width <= 560px) {
  .figures-sheet .year { flex-basis: calc(100% / 6); }
}

/* The dock on a tablet. The scrubber has no width to spare, and the corner beside the energy is
   empty. */
@media (700px < width <= 980px) and (height >= 360px) {
  .journal-buttons { --control-height: 36px; position: absolute; right: 16px; bottom: 3px; }
}

/* The dock on a tall phone. The narrower it is, the more rows it has, and so the more height it
   needs to leave half for the picture. The caption goes below the winter's buttons. */
@media (360px <= width < 390px) and (height >= 700px),
  (390px <= width <= 400px) and (height >= 660px),
  (400px < width <= 700px) and (height >= 600px) {
  .caption { max-width: 46em; margin-top: 14px; }
  .dock { padding-inline: 10px; }
  .transport { flex-wrap: wrap; column-gap: 8px; }
  .date { flex: 1; }
  .scrubber { order: 1; flex-basis: 100%; }
  .year { flex: 1; }
  .journal-buttons span { display: none; }
  .journal-buttons button { padding: 0; }

  /* The journal's three buttons share a row with Help where there's room: on the widest of these,
     and on the narrowest touch screens, where Help has wrapped onto a row of its own. */
  @media (width > 560px), (width <= 400px) and (pointer: coarse) {
    .journal-buttons { margin-right: auto; }
    .journal-buttons button { width: var(--control-height); }
    .years { width: 100%; }
  }

  /* Otherwise they go beside the chart, since a new row would come out of the picture. */
  @media (400px < width <= 560px), (width <= 400px) and (not (pointer: coarse)) {
    :root { --journal-button-width: 36px; }
    .journal-buttons { position: absolute; right: 6px; bottom: 48px; }
    .journal-buttons button { width: var(--journal-button-width); min-width: 0; height: 44px; }
    .years { width: calc(100% - 3 * var(--journal-button-width)); }
  }
}

/* The dock on a small screen, which is any that's too low or too narrow for the three above. It has
   only the controls, and the title and the hint go too, or they'd crowd the picture. */
@media (width < 360px),
  (360px <= width < 390px) and (height < 700px),
  (390px <= width <= 400px) and (height < 660px),
  (400px < width <= 700px) and (height < 600px),
  (width > 700px) and (height < 360px) {
  .title h1 { position: absolute; clip-path: inset(50%); }
  .hint { visibility: hidden; }

  .dock { align-items: center; padding: 4px 6px; }
  .transport, .shelf { display: contents; }
  .shelf > :is(.figures, .years) { display: none; }
  .transport > .primary { grid-area: play; }
  .transport > .segmented { grid-area: speed; }
  .transport > .segmented button { min-width: 36px; padding-inline: 0; }
  .date { width: auto; }
  .scrubber { grid-area: time; }
  .tools { grid-area: tools; justify-self: start; }
  .help-button { grid-area: help; }
  .figures-button { grid-area: figures; display: inline-flex; }
  .journal-buttons { grid-area: journal; margin-left: auto; }
  .journal-buttons span { display: none; }
  .journal-buttons button { width: var(--control-height); height: var(--control-height); padding: 0; }

  /* Upright, it has three rows. The date takes the title's place above the caption, and the journal
     may shrink further to fit the low picture. */
  @media (width <= 560px) {
    .dock { grid-template: "play speed journal journal journal" "time time time time time" "tools tools tools figures help" / auto auto 1fr auto auto; gap: 4px 2px; }
    .date { position: fixed; top: 15px; left: 10px; color: white; pointer-events: none; text-shadow: 0 1px 3px #000c; }
    .caption { max-width: 46em; margin-top: 42px; font-size: 14px; }
    .journal { min-height: 100px; }
  }

  /* Sideways, it has two. */
  @media (width > 560px) {
    .dock { grid-template: "play speed date journal help" "tools tools time time figures" / min-content auto 1fr auto auto; gap: 4px 6px; }
    .date { grid-area: date; }
  }

  /* The caption is then beside the winter's buttons, which in a narrow window are 150px wide. */
  @media (560px < width <= 700px) {
    .caption { max-width: calc(100% - 150px); font-size: 14px; }
  }
}

/* The panels in an upright window. They stop short of most of the land, which leaves room to follow
   an animal beneath them. */
@media (width <= 560px), (width <= 700px) and (height > 480px) {
  .panels { right: var(--edge); bottom: 30%; }
  .panels:has(.journal) { bottom: 35%; }
  .journal { max-height: 220px; }
}

/* The panels in a low window. They need its whole height, so they go beside the zoom buttons. The
   journal is at the left edge, and the warning and the toasts move out from under it. */
@media (width > 560px) and (height <= 480px) {
  :root {
    --journal-width: 250px;
    --past-journal: calc(var(--edge) + var(--journal-width) + var(--panel-gap));
    --short-of-zoom: calc(var(--zoom-room) + 12px);
  }

  .panels { right: var(--short-of-zoom); bottom: 4px; flex-direction: row-reverse; align-items: start; }
  .panels > * { min-width: 0; }
  .watched { max-height: 100%; }
  .trouble { z-index: 1; }
  main:has(.journal) .trouble { left: var(--past-journal); max-width: calc(100% - var(--past-journal) - var(--edge)); }
  main:has(.journal) .toasts { --left: var(--past-journal); max-width: calc(100vw - var(--past-journal) - var(--short-of-zoom)); translate: none; }

  /* With a mouse and some width, the card is beside the journal. That's clear of the winter's
     buttons, so it rises to the top. */
  @media (width > 700px) and (not (pointer: coarse)) {
    .journal { --rise: calc(var(--winter-room) - var(--edge)); flex: none; width: var(--journal-width); min-height: 0; max-height: calc(100% + var(--rise)); margin: calc(-1 * var(--rise)) auto 0 0; }
  }

  /* A sideways phone keeps room to follow an animal: left of the card, or else right of the
     journal, which the card then goes above. */
  @media (width <= 700px), (pointer: coarse) {
    .watched { max-width: calc(68vw - var(--short-of-zoom)); }
    .journal { min-height: 110px; max-height: none; }
    .panels:has(.journal) { top: 4px; flex-direction: column; }
    .panels:has(.journal) > * { width: var(--journal-width); }
  }
}
