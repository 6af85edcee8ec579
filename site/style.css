@import "stet/look";

@palette { color: #e0a63c; gray: warm; }

:root { --font-size: 14px; --lettering: "Iowan Old Style", Palatino, Georgia, serif; --chalk: #eadfc6; --soot: #17110c; }

html, body { height: 100%; margin: 0; overflow: hidden; }
main { display: grid; grid-template: minmax(0, 1fr) auto auto / minmax(0, 1fr); height: 100dvh; }

.stage { position: relative; overflow: hidden; container: stage / size; user-select: none; }
.stage canvas { position: absolute; inset: 0; width: 100%; height: 100%; touch-action: none; }
.stage canvas:focus { outline: none; } /* The keyboard's pointer shows the focus. */
.stage .alert { position: absolute; inset: 1rem 1rem auto; }

/* Labels over the picture. --cell is one of the stage's units. */
.pinned { position: absolute; pointer-events: none; color: var(--chalk); font-family: var(--lettering); }
.pinned :is(button, input, label) { pointer-events: auto; }
.pinned h1 { margin: 0; font: 700 calc(12.5 * var(--cell)) / 0.95 var(--lettering); text-align: center; color: var(--primary-text); }
.pinned h1 small { display: block; color: var(--chalk); font: italic 400 0.5em / 1.15 var(--lettering); }
.sheet { position: absolute; inset: 0; width: 100%; height: 100%; border-radius: 2px; background: none; }
.sheet:hover { outline: 2px solid var(--primary); outline-offset: 1px; }
.hung { container: sheet / inline-size; }

/* Type is --type cells high, but never under 9px unless the small sheets are too close for that.
   berth.stet's caption_depth goes by the inset, the font sizes and the line height here. */
.caption {
  --type: 4.9;
  position: absolute;
  inset: calc(100% + 1.6 * var(--cell)) -20% auto;
  width: fit-content;
  margin: 0 auto;
  font-size: max(var(--type) * var(--cell), min(9px, 15 * var(--cell)));
  line-height: 1.2;
  text-align: center;
  text-shadow: 0 0 2px black, 0 0 4px black;
  white-space: nowrap;
}
.caption.large { --type: 5.6; max-width: 100%; font-size: max(var(--type) * var(--cell), 9px); white-space: normal; }
.score { display: inline-block; line-height: 1; white-space: nowrap; }

/* On a phone, the type takes more cells. */
@container stage (max-width: 520px) {
  .caption:not(.large) { --type: 8.6; line-height: 1; }
  .caption.large { --type: 6.6; }
}

/* A narrow sheet's caption may lie over the belt. */
@container sheet (max-width: 96px) {
  .caption.large { border-radius: 2px; background: color-mix(in srgb, var(--soot) 69%, transparent); }
}

/* A small sheet's score moves up onto its edge, clear of the line below. */
@container sheet (max-width: 40px) {
  .caption:not(.large) { top: calc(100% + 11 * var(--cell) - 1em); padding-inline: 1px; border-radius: 2px; background: var(--soot); line-height: 1; }
}

/* What a caption leaves out where it won't fit. A small one keeps just its score, under a narrow
   sheet or in a phone's larger type. A large one keeps its name too. */
.caption:not(.large) .number {
  @container sheet (max-width: 70px) { display: none; }
  @container stage (max-width: 520px) { display: none; }
}
.caption.large :is(.number, .even) {
  @container sheet (max-width: 96px) { display: none; }
}

/* This is struck across a sheet's corner, as by a rubber stamp. */
.pale {
  position: absolute;
  inset: auto 3% 7% auto;
  padding: 0 0.35em;
  border: 0.12em solid;
  border-radius: 0.2em;
  color: #8c1d18;
  background: var(--chalk);
  font: 700 max(7px, 4.6 * var(--cell)) / 1.2 var(--lettering);
  text-transform: uppercase;
  rotate: -8deg;
}
.pale.large { font-size: max(9px, 6 * var(--cell)); }

/* The advice keeps clear of the large sheets' captions, or else goes behind them. */
@container stage ((max-width: 520px) or (max-height: 160px)) {
  .stage .hint { font-size: 12px; }
  .hung { z-index: 1; }
}

.chisels { display: flex; gap: 3%; height: 100%; }
.chisels button { flex: 1; min-width: 0; min-height: 0; height: 100%; padding: 0; font-size: calc(5.6 * var(--cell)); }
.chisels [aria-pressed="true"] { color: var(--primary-foreground); background: var(--primary); }

/* berth.stet's least_lift goes by the inset and the line's height here. */
.hint {
  position: absolute;
  inset: auto 8px 3px;
  margin: 0;
  color: var(--chalk);
  font: italic 15px/1.3 var(--lettering);
  text-align: center;
  text-shadow: 0 1px 3px black;
  pointer-events: none;
}
.hint strong { display: block; width: fit-content; margin: 0 auto; padding: 0 10px; border-radius: var(--radius); background: var(--soot); }
.grabs { cursor: grab; }
.aim, .aim-help { position: absolute; z-index: 1; pointer-events: none; }
.aim { width: 8px; height: 8px; translate: -50% -50%; border-radius: 50%; background: white; box-shadow: 0 0 0 2px black, 0 0 0 4px var(--primary); }
.aim-help { inset: auto 0 26px; width: fit-content; margin: 0 auto; padding: 2px 10px; border-radius: var(--radius); color: var(--chalk); background: var(--soot); }
.roller-card { padding: 10px 12px 8px; border: 1px solid var(--primary); border-radius: var(--radius); background: var(--soot); user-select: none; }
.roller-card small { color: var(--muted-foreground); }

/* On the picture, berth.stet gives the card its place and its size. Its card_height and
   touch_card_height go by the padding above and the gap here. */
.stage .roller-card { position: absolute; display: grid; gap: 6px; grid-template-columns: minmax(0, 1fr); overflow-y: auto; }
.stage .roller-card .group { flex-wrap: wrap; justify-content: space-between; }
.stage .put-away { display: none; }

/* In a small window, as viewport.stet judges it, a finger has little bare wall to press on. */
@media (pointer: coarse) {
  .small-window .stage .put-away { display: inline-flex; }
  .small-window .stage .roller-card .end { margin-left: 0; }
}

/* The desk is a walnut board along the front of the bench, with a brass-edged channel for each key. */
.desk {
  --brass: #c9983f;
  --steel: #9fb0b5;
  display: grid;
  grid-template-columns: minmax(150px, 1.2fr) repeat(6, minmax(0, 1fr)) minmax(190px, 1.6fr);
  gap: 6px;
  box-sizing: border-box;
  height: 112px;
  padding: 7px max(10px, 50% - 720px);
  border-block: 1px solid #6b4c22;
  color: var(--chalk);
  background: repeating-linear-gradient(0deg, #0000 0 5px, #0002 6px, #0000 7px 13px), linear-gradient(#4a2f19, #2e1c0f);
  font: 14px/1.15 var(--lettering);
  font-variant-numeric: lining-nums tabular-nums;
  user-select: none;
  outline: none;
}
.desk p { margin: 0; }
.channel {
  display: grid;
  grid-template: "tag setting" auto "slider slider" 1fr "latest latest" auto "kept kept" auto / 1fr auto;
  align-items: center;
  padding: 5px 8px;
  border: 1px solid #6b4c22;
  border-radius: 4px;
  background: var(--soot);
}
.channel.marked { border-color: #ffe9b5; box-shadow: 0 0 0 1px #ffe9b5; }
.channel .tag { grid-area: tag; display: flex; align-items: center; gap: 5px; font-weight: 700; }
.channel input { grid-area: slider; width: 100%; min-width: 0; height: 24px; min-height: 0; margin: 0; }
.channel .setting { grid-area: setting; color: var(--primary-text); text-align: right; }
.swatch { width: 14px; height: 14px; border-radius: 50%; box-shadow: inset 0 0 0 1px #fff5; }
.gauge { --fill: var(--brass); grid-area: latest; display: flex; align-items: center; gap: 5px; white-space: nowrap; }
.gauge.kept { --fill: var(--steel); grid-area: kept; color: var(--steel); }
.gauge .figure { min-width: 1.7em; margin-left: auto; text-align: right; }
.strengths .gauge::before { content: ""; width: 12px; height: 7px; background: var(--fill); }
.bar { position: relative; flex: 1; height: 7px; background: #382c20; }
.bar i { display: block; max-width: 100%; height: 100%; background: var(--fill); }
.bar::after { content: ""; position: absolute; inset: -3px auto -3px calc(50% - 1px); width: 2px; background: white; box-shadow: 0 0 0 1px var(--soot); }
.correct { display: grid; grid-template: 1fr auto / auto 1fr; align-items: center; gap: 2px 8px; padding: 2px 0 2px 6px; }
.correct .verdict { grid-column: 1 / -1; font-size: 15px; font-style: italic; }
.correct small { color: inherit; font-size: 13px; }

/* In a small window the desk folds away. It has a row for each key, and the picture makes room. */
.desk.folding { grid-template-columns: minmax(0, 1fr); gap: 1px; height: auto; max-height: 55dvh; padding: 4px 6px; overflow-y: auto; }
.folding .channel { grid-template: "tag slider setting latest" 1fr "tag slider setting kept" 1fr / 40px minmax(0, 1fr) 36px max(132px, 34%); column-gap: 4px; padding: 0 6px; font-size: 13px; line-height: 1.1; }
.folding .channel input { height: 30px; }
.folding .gauge { margin-left: 4px; }
.folding .correct { grid-template: auto / 1fr auto auto; min-height: 48px; padding: 3px 0 0 2px; }
.folding .verdict { grid-column: auto; font-size: 13px; }
.folding .correct button { order: 1; }
.unfold[aria-expanded="true"] { color: var(--primary-foreground); background: var(--primary); }

@media (orientation: landscape) {
  main:has(.folding) { grid-template-columns: minmax(0, 1fr) min(360px, 55%); }
  .desk.folding { grid-area: 1 / 2; align-content: safe center; max-height: none; }
}

/* Where room is tight, just the motor, the ink's controls and Undo stay, and no card covers the sheets. */
@media (max-width: 767px), (orientation: landscape) {
  main:has(.folding) :is(.spare, .ledger, .roller-card) { display: none; }
  main:has(.folding) .group input { width: 52px; }
  main:has(.folding) > footer { min-height: 0; }
}

/* The footer has its height from the start, so that the picture doesn't jump as it's filled. */
main > footer { position: relative; grid-area: 3 / 1 / auto / -1; display: grid; gap: 6px; min-height: 76px; padding: 8px 6px; background: var(--soot); }
.controls, .stand-in { display: contents; }
.stand-in { visibility: hidden; }

/* With no room on the picture, the card takes the place of what the open desk does. */
.with-card { position: absolute; inset: 0; display: flex; flex-wrap: wrap; align-items: center; justify-content: center; align-content: space-evenly; column-gap: 12px; padding-inline: 6px; }
.with-card :is(.spare, .ledger) { display: none; }
.with-card .roller-card { flex: 1 1 470px; display: flex; flex-wrap: wrap; align-items: center; gap: 6px 16px; max-width: 620px; padding-block: 3px; }
.with-card .roller-card > label { flex: 100 1 190px; }
.with-card .roller-card .group { flex: auto; }

.toolbar { display: flex; flex-wrap: wrap; align-items: center; justify-content: center; gap: 6px 8px; }
.group { display: flex; align-items: center; gap: 6px; }
.group input[type="range"] { width: 68px; }
.pot { display: grid; place-items: center; width: 22px; height: 22px; border-radius: 50%; background-color: #57504a; }
.pot[aria-pressed="true"] { box-shadow: 0 0 0 2px var(--soot), 0 0 0 4px var(--chalk); }
.fresh svg { color: var(--primary-text); }

@media (max-width: 1199px) {
  .fresh { aspect-ratio: 1; padding: 0; }
  .fresh span { display: none; }
}

/* On a phone the controls close up, since each row of them is taken from the picture. */
@media (max-width: 767px) {
  .toolbar, .toolbar .group:not(.pots) { column-gap: 4px; }
  .toolbar .pots { margin-left: 4px; }
  .toolbar .group input[type="range"] { width: 52px; }
  .toolbar .group.spare > button:not(.pot) { padding-inline: 8px; }
}

/* The flow's droplet gives way, to keep them in one row under the open desk or the card. */
@media (max-width: 389px) {
  :is(main:has(.folding), .with-card) .group > svg { display: none; }
}

.ledger { display: flex; flex-wrap: wrap; justify-content: center; gap: 0 10px; margin: 0; font-size: 12px; }
.ledger div { display: flex; gap: 6px; }
.ledger div + div::before { content: "+"; margin-right: 4px; color: var(--muted-foreground); }
.ledger div:nth-child(2)::before { content: "="; }
.ledger dt { color: var(--muted-foreground); font-size: inherit; }
.ledger dd { margin: 0; font-variant-numeric: tabular-nums; }

.help { width: min(38rem, 92vw); }
.help header { display: flex; align-items: center; justify-content: space-between; }
.help .shortcuts { display: block; columns: 10rem; }
.help .shortcuts > * { break-inside: avoid; }
.help ul { margin: 0; padding-left: 1.2em; list-style: disc; }
