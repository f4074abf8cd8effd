@import "stet/look";

@palette { color: #1673c7; gray: cool }

/* Each part of the page comes first. Then, from "Fitting the zoom buttons" on, comes all that
   depends on the window's size, with the reason for each threshold. */

/* ## The window */

html, body { margin: 0; height: 100%; overflow: hidden; background: #dfe7f5; }
main { position: fixed; inset: 0; display: flex; flex-direction: column; padding: 8px; overflow: clip; user-select: none; -webkit-user-select: none; }
canvas { position: absolute; inset: 0; width: 100%; height: 100%; touch-action: none; outline-offset: -2px; cursor: crosshair; }
canvas.tool-look { cursor: grab; }

.clearing { flex: 1; display: grid; align-content: center; pointer-events: none; }
.notice { position: relative; margin: 0; text-align: center; color: #17304f; }

/* What's between the panels lets a press through to the glacier, and no panel does. */
.panel {
  pointer-events: auto;
  color: var(--foreground);
  background: rgb(12 24 44 / 0.86);
  border: 1px solid rgb(255 255 255 / 0.12);
  border-radius: 12px;
  box-shadow: 0 4px 18px rgb(10 30 70 / 0.25);
}

/* This only hears the wheel for the panels in it, so it has no box of its own. */
.readouts { display: contents; }
.readouts > * { touch-action: none; }

.camp {
  position: absolute;
  translate: -50%;
  margin: 0;
  padding: 0 7px;
  border-radius: 9px;
  font-size: 11px;
  line-height: 18px;
  white-space: nowrap;
  color: #14284a;
  background: rgb(255 255 255 / 0.7);
  pointer-events: none;
}

/* ## The title, the orders and the counts */

.ledger { position: relative; min-height: 0; display: flex; flex-wrap: wrap; gap: 6px; align-items: start; align-content: start; pointer-events: none; }
.ledger h1 { margin: 0 auto 0 0; padding: 8px 14px; font: italic 500 19px/1.3 Georgia, "Times New Roman", serif; letter-spacing: 0.01em; }
.ledger section { padding: 5px 12px 7px; }
.ledger dl { display: flex; gap: 14px; margin: 0; }
.ledger dl > div { display: block; min-width: 3.4em; }
.ledger dt { font-size: 11px; line-height: 1.3; color: #a9bcd6; white-space: nowrap; }
.ledger dd { margin: 0; font-size: 16px; font-weight: 600; line-height: 1.2; font-variant-numeric: tabular-nums; }
.alarm div:first-child dd { color: #ff8080; }

.shares { display: flex; gap: 2px; height: 3px; margin-top: 3px; }
.shares span { border-radius: 2px; background: #8ea4c4; }
.shares span:nth-child(2) { background: #ff9b2f; }
.shares span:nth-child(3) { background: #58c8f5; }

.falls { display: flex; gap: 4px; align-items: center; }
.falls button { margin-right: -7px; }

.orders > button { display: grid; gap: 0; width: 88px; padding: 5px 5px 7px 10px; border-radius: 11px; text-align: left; cursor: pointer; }
.orders > button small { font-size: 11px; line-height: 1.3; color: #a9bcd6; }
.orders > button b { display: flex; align-items: center; justify-content: space-between; font-size: 15px; font-weight: 600; line-height: 19px; }
.order-careful b { color: #5fe0bd; }
.order-hurry b { color: #ff9a8c; }
.order-list button { padding-block: 4px; }
.order-list small { display: block; color: #a9bcd6; }

/* ## The logbook, which hangs below the counts */

.logbook { order: 1; flex-basis: 100%; display: grid; grid-template-columns: 236px 1fr; gap: 4px 16px; padding: 6px 14px 4px 10px; font-size: 12px; background: rgb(12 24 44 / 0.96); }
.logbook p { margin: 0; }
.logbook .where { display: flex; gap: 8px; align-items: center; justify-content: space-between; font-size: 13px; font-variant-numeric: tabular-nums; }
.advice { color: #a9bcd6; }
.logbook :is(.advice, .comparison) { margin-top: 3px; line-height: 1.25; }
.chart { position: relative; contain: layout size; height: calc(var(--bars) + var(--falls) + 15px); --bars: 30px; --falls: 16px; }
.chart > * { position: absolute; }
.timeline { inset: 0; border-radius: 3px; background: rgb(255 255 255 / 0.05); cursor: ew-resize; touch-action: none; }
.unreached { inset: 0 0 0 auto; background: repeating-linear-gradient(135deg, rgb(255 255 255 / 0.1) 0 1px, transparent 1px 6px); pointer-events: none; }
.playhead { inset-block: -3px 0; width: 2px; translate: -50%; background: #fff; box-shadow: 0 0 0 1px #0c182c; pointer-events: none; }
.axis { display: flex; gap: 8px; justify-content: space-between; font-size: 11px; line-height: 16px; color: #a9bcd6; white-space: nowrap; }

/* The bars are on top, the falls below them, and then a line for each tool. An order stands from
   then on, so its mark divides them all. */
.slot { inset: 0; overflow: clip; overflow-clip-margin: 4px; pointer-events: none; }
.slot div { position: absolute; top: 0; width: 100%; height: 100%; }
.plot.abandoned { opacity: 0.38; }
.plot span { position: absolute; }
.bar { top: 0; height: var(--bars); }
.bar .packs { inset: auto 1px 0; background: var(--ink); }
.bar b { position: absolute; inset: auto 0 1px; font-size: 10px; font-weight: 500; line-height: 1; text-align: center; }
.abandoned .packs { --ink: #c5d6ee; }
.plot:not(:empty) + .current .packs { inset-inline: 12%; }
.mark { width: 5px; height: 4px; translate: -50%; border-radius: 1px; background: var(--ink); }
.mark.fall { top: calc(var(--bars) + 3px); width: min(0.42%, 3px); height: calc(var(--falls) - 6px); }
.mark.with-warm { bottom: 11px; }
.mark.with-snow { bottom: 6px; }
.mark.with-ladder { bottom: 1px; }
.mark.with-order { top: 0; width: 2px; height: 100%; }
.slot .fall-buttons { top: var(--bars); height: var(--falls); }
.fall-buttons button { position: absolute; inset-block: 0; min-width: 0; min-height: 0; padding: 0; border-radius: 2px; cursor: pointer; pointer-events: auto; }
.fall-buttons button:hover { background: rgb(255 255 255 / 0.25); }
.packs { --ink: #1a74b8; }
.fall { --ink: #ff4d63; }
.with-warm { --ink: #ffb02f; }
.with-snow { --ink: #fff; }
.with-ladder { --ink: #4fe0a0; }
.with-order { --ink: #d39bff; }
.legend { display: flex; flex-wrap: wrap; justify-content: center; gap: 0 8px; font-size: inherit; color: inherit; }
.legend b { font-weight: 400; }
.legend b::before { content: ""; display: inline-block; width: 7px; height: 7px; margin-right: 3px; border-radius: 1px; background: var(--ink); }

.past { order: 2; flex-basis: 100%; display: flex; gap: 6px; align-items: center; padding: 5px 8px 5px 12px; border-color: #f9c400; }
.past p { flex: 1; margin: 0; font-size: 12px; line-height: 1.35; }
.past strong { display: block; font-size: 13px; color: #ffd84d; font-variant-numeric: tabular-nums; }

/* ## The hints and the toolbar */

.dock { position: relative; order: 1; flex: none; display: grid; place-items: center; align-content: end; row-gap: 6px; pointer-events: none; }
.hint { margin: 0; padding: 3px 12px; font-size: 13px; text-align: center; }
.hint b { white-space: nowrap; }
.toolbar { --rim: 5px; display: flex; gap: 0; padding: var(--rim); }
.toolbar .segmented { background: none; }
.toolbar [aria-pressed=true] { color: #0c182c; background: #e4eefb; }

/* ## Help, and the keys to the picture's colors */

.help { width: 34rem; font-size: 14px; }
.help h2 { outline: none; }
.help ul { margin: 1rem 0; padding: 0; list-style: none; }
.help li b { margin: 0; font-weight: 600; }
.help .shortcuts { display: block; columns: 9rem; column-gap: 1.5rem; }

.key b { margin-left: 6px; font-weight: 400; }
.key b::before { content: ""; display: inline-block; width: 9px; height: 9px; margin-right: 5px; border-radius: 50%; background: var(--dot); }

/* Bridges */
.strong { --dot: #00ada1; }
.worn { --dot: #f9c400; }
.weak { --dot: #ee2a4e; }

/* Jackets */
.bold { --dot: #d0303a; }
.steady { --dot: #3c5490; }
.wary { --dot: #109478; }
.scout { --dot: #a040c8; }

/* Flags */
.wand { --dot: #f9c400; }
.flag { --dot: #ee2a4e; }

/* ## Fitting the zoom buttons */

/* They fit beside the toolbar. They keep to the corner, which camera.stet leaves clear of the
   camps, and the dock keeps a column free for them. */
@media (width >= 480px) {
  .zoom { position: absolute; right: 0; bottom: 0; }
  .dock { grid-template-columns: minmax(0, 1fr) auto minmax(112px, 1fr); }
  .hint { grid-column: 1 / -1; }
  .toolbar { grid-column: 2; flex-wrap: wrap; justify-content: center; }
}

/* They don't, so they go above the dock. The camps' labels shrink to keep clear of them. */
@media (width < 480px) {
  .zoom { position: relative; margin: 40px -8px 0 auto; }
  .dock { min-height: 122px; }
  .camp { padding: 0 5px; font-size: 10px; }

  /* There's no room below the camps either, so they go between them. */
  @media (height < 580px) { .zoom { margin-right: calc(50% - 60px); } }
}

/* ## Fitting the panels along the top */

/* There's room for the past's notice beside the counts. It takes the title's place, which leaves
   more of a low window clear. */
@media (width >= 820px) {
  .ledger:has(.past) h1 { display: none; }
  .past { order: -1; flex: 1 1 0; align-self: stretch; max-width: 440px; margin-right: auto; padding-block: 2px; }
  .past p { line-height: 1.25; }
}

/* The title has to shrink to stay on a line with the orders and the counts. */
@media (width < 760px) { .ledger h1 { padding-inline: 6px; font-size: 14px; } }

/* In a low window, the chart gives some of its height back to the glacier. */
@media (height < 480px) { .chart { --bars: 24px; --falls: 14px; } }

/* ## Fitting the toolbar

   A window's width gives it at most one of three shapes: roomy, tight, or a phone's, which comes
   next. Its buttons' names are `wide-only`, so the look hides them at 768 pixels and below. */

/* In the lowest windows its rim is thinner, whatever its shape, to spare the band of glacier. */
@media (height < 380px) { .toolbar { padding: 2px; } }

/* Roomy. With gaps it's about 670 pixels wide, and from 900 it's centered beside the zoom buttons.
   A finger's buttons make it about 800, which only fits from 940. */
@media (width >= 940px), (width >= 900px) and (not (pointer: coarse)) { .toolbar { gap: 8px; } }

/* Tight. Even with no gaps it would crowd the zoom buttons, so its own are narrower. A finger's
   toolbar drops its longest name too. */
@media (680px < width < 820px), (680px < width < 940px) and (pointer: coarse) {
  .toolbar button { padding-inline: 8px; }

  @media (pointer: coarse) { .toolbar > button .wide-only { display: none; } }
}

/* ## A phone's width

   Even a small title no longer fits on a line with the counts. */
@media (width <= 680px) {
  /* The toolbar's ten buttons shrink with the window. */
  .toolbar { --rim: 3px; }
  .toolbar button { min-width: 0; width: min(32px, 8.5vw); padding: 0; }

  /* The title and the orders take a line of their own. */
  .ledger { justify-content: space-between; gap: 4px; }
  .ledger h1 { flex: 1 0 calc(100% - 134px); padding: 5px 0; font-size: min(16px, 4.5vw); line-height: 21px; text-align: center; }
  .orders > button { grid-template-columns: auto 1fr; gap: 6px; align-items: baseline; width: 126px; min-height: 0; padding-block: 6px; }
  .ledger section { padding-inline: 8px; }
  .ledger dl { gap: 9px; }
  .ledger dt { font-size: 10px; }
  .ledger dl > div { min-width: 0; }

  /* The chart goes below the strip's words, and is taller, for a finger. */
  .logbook { grid-template-columns: 1fr; padding-inline: 10px; }
  .logbook :is(.advice, .comparison) { min-height: 2.5em; }
  .chart { --bars: 38px; --falls: 26px; }
  .legend { gap: 0 5px; font-size: 10px; }
}

/* ## A small window, while the strip or the past's notice shows

   At their usual size, the panels would leave too little glacier between the logbook and the
   caption, so they close up. How low a window that takes depends on how many lines they're on: a
   phone's have the most, and from 820 wide the notice needs none of its own. */
@media (width <= 680px) and (height < 740px), (width < 820px) and (height < 480px), (height < 380px) {
  .using-logbook {
    padding-top: 4px;

    .ledger { gap: 3px; }
    .dock { row-gap: 3px; }
    .ledger section { padding: 2px 5px 4px; border-radius: 9px; }
    .ledger dl { column-gap: clamp(5px, 4vw - 8px, 14px); }
    .ledger dd { font-size: 14px; }
    .shares { margin-top: 1px; }
    .falls { align-self: stretch; }
    .falls button { width: 28px; min-width: 0; height: 30px; min-height: 0; margin-inline: -2px -3px; }
    .small { height: 30px; min-height: 0; font-size: 13px; }
    .logbook { gap: 3px 10px; padding: 4px 10px 1px 8px; }
    .advice, .legend { display: none; }
    .logbook .comparison { min-height: 0; margin-top: 1px; font-size: 11px; line-height: 1.2; }
    .chart { --bars: 24px; --falls: 18px; }
    .bar b { font-size: 9px; }
    .axis { line-height: 14px; }
    .past { padding: 2px 3px 2px 8px; border-radius: 9px; }
    .past p { line-height: 1.2; }
    .hint { padding: 1px 8px; font-size: 12px; line-height: 15px; }

    /* On a phone held sideways the title goes too, and the strip and the notice spread out. */
    @media (width >= 568px) {
      h1 { display: none; }
      .ledger { justify-content: end; }
      .orders > button { min-height: 37px; padding-block: 1px; align-content: center; }
      .logbook { grid-template-columns: 236px 1fr; }
      .chart { --bars: 22px; --falls: 14px; }
      .past strong { display: inline; }
    }
  }
}
