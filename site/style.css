@import "stet/look";

@palette { color: #ffd166 }

:root {
  --radius: 10px;
  --font-heading: "Iowan Old Style", "Palatino Linotype", Palatino, Georgia, serif;
  --night: #0c0a1e;
  --panel: #181432;
  --raised: #262048;
  --line: #362e5e;
  --cream: #fff6e0;
  --dim: #b4abd4;
  --gold: #ffd166;
  --aqua: #6ff0dc;
  --rose: #ffb4a2;
  --violet: #c9b2ff;
  background: var(--night);
}

/* The look's controls and widgets take the night's colors. */
:root, .game {
  --background: var(--night);
  --foreground: var(--cream);
  --card: var(--panel);
  --popover: var(--panel);
  --secondary: var(--raised);
  --muted: var(--raised);
  --accent: var(--line);
  --border: var(--line);
  --muted-foreground: var(--dim);
  --primary: var(--gold);
  --primary-foreground: #211a36;
}

/* The frame. The picture is as large as it can be with the whole game in the window. */

.game {
  --side: 21rem;
  --stage: max(34rem, min(100vw - var(--side) - 3rem, (100dvh - 12.75rem) * 1100 / 700));
  display: grid;
  align-content: center;
  box-sizing: border-box;
  width: fit-content;
  min-height: 100dvh;
  margin-inline: auto;
  padding: 0 1rem 1rem;
}

/* A wide, low window has width that the picture can't use. */
@media (width >= 64rem) and (aspect-ratio >= 16 / 9) { .game { --side: 24rem } }

.masthead { display: flex; align-items: center; gap: 0.25rem; height: 3.5rem; margin: 0; padding: 0 }
h1, h2 { font-family: var(--font-heading); letter-spacing: 0 }
.masthead h1 { margin: 0 auto 0 0; font-size: 1.55rem; font-weight: 600; font-style: italic }
.masthead .sound[aria-pressed="true"]:not(:hover) { background: none }

main { display: grid; grid-template-columns: var(--stage) var(--side); gap: 1rem; padding: 0 }
.stage { container: stage / inline-size; display: grid; gap: 0.5rem; align-content: start }

/* The panel takes its height from the stage, so that pointing at things never moves the page. */
aside { display: flex; flex-direction: column; gap: 0.75rem; contain: size; min-height: 34rem }

aside > section {
  display: grid;
  gap: 0.6rem;
  align-content: start;
  padding: 0.85rem 1rem;
  border: 1px solid var(--line);
  border-radius: 14px;
  background: var(--panel);
}

aside :is(h2, h3, p, ol, dl) { margin: 0; text-wrap: wrap }

/* The picture, and the labels at each end of its bands. */

.board { position: relative; container-type: inline-size; overflow: hidden; border-radius: 14px; box-shadow: 0 0 0 1px var(--line) }
.board > canvas { display: block; width: 100%; height: auto; aspect-ratio: 1100 / 700; cursor: pointer; touch-action: manipulation }

.board > canvas:focus-visible { outline: 2px solid var(--gold); outline-offset: -2px; border-radius: 14px }

.bands { position: absolute; inset: 0; margin: 0; padding: 0; list-style: none; pointer-events: none; font-size: max(9px, 1.2cqi); font-weight: 600 }
.bands li { position: absolute; inset-inline: 0; display: flex; justify-content: space-between; align-items: center; translate: 0 -50% }
.bands :is(.climate, .speed) { display: grid; justify-items: center; gap: 0.3cqi; width: 6.4cqi; line-height: 1; white-space: nowrap }
.bands svg { width: max(12px, 2cqi); height: max(12px, 2cqi) }
.bands .far :is(.climate, .speed) { color: var(--dim) }
.bands .reach { margin-inline: 1cqi auto; translate: 0 -3.4cqi; padding: 0 0.7cqi; border-radius: 1em; background: rgb(12 10 30 / 0.6); color: var(--dim) }

/* A later turn has a dashed frame, and a banner in the night sky, clear of every tile. */

.board.ahead { outline: 3px dashed var(--violet) }
.banner { position: absolute; inset: 0 auto auto 0; display: flex; align-items: center; gap: 1rem; font-size: 0.85rem; line-height: 1.25 }
.ahead .banner { padding: 0.5rem 0.8rem; border-end-end-radius: 14px; background: var(--violet); color: var(--night) }
.banner p { margin: 0 }
.banner button { flex: none; border-color: transparent; background: var(--night); color: var(--cream) }
.banner button:hover { background: var(--line) }
.banner button:focus-visible { outline: 2px solid var(--night); outline-offset: 2px }

/* The timeline. Its marks are inset by half a thumb, so that each is where the thumb would be. */

.timeline { --thumb: 1rem; display: flex; align-items: center; height: 2.75rem }
.timeline button { flex: none }
.track { position: relative; flex: 1; height: 100%; margin-inline: 1.7rem 0.25rem; font-size: 0.7rem; line-height: 1; color: var(--dim) }
.track .now { position: absolute; top: 50%; right: 100%; translate: -0.2rem -50% }
.track input { position: relative; z-index: 1; display: block; width: 100%; height: 100%; margin: 0; padding: 0; appearance: none; background: none; cursor: pointer; touch-action: pan-y }
.track input:focus-visible { outline: 2px solid var(--gold); outline-offset: 0; border-radius: 8px }
.track input::-webkit-slider-runnable-track { height: var(--thumb); background: none }
.track input::-moz-range-track { background: none }
.track input::-webkit-slider-thumb { box-sizing: border-box; width: var(--thumb); height: var(--thumb); margin: 0; border: 2px solid var(--night); border-radius: 50%; appearance: none; background: var(--violet); box-shadow: none }
.track input::-moz-range-thumb { box-sizing: border-box; width: var(--thumb); height: var(--thumb); border: 2px solid var(--night); border-radius: 50%; background: var(--violet); box-shadow: none }
.ticks, .marks { position: absolute; inset: 0 calc(var(--thumb) / 2); margin: 0; padding: 0; list-style: none }
.ticks { inset-block: calc(50% - 3px); display: flex; justify-content: space-between; background: var(--line) }
.ticks i { width: 1px; background: #7d73ad }
.marks li { position: absolute; margin: 0; translate: -50% 0 }
.marks .star { top: 0.1rem; width: 0.75rem; height: 0.75rem; background: var(--cream); clip-path: polygon(50% 0, 63% 37%, 100% 50%, 63% 63%, 50% 100%, 37% 63%, 0 50%, 37% 37%) }
.marks .last { bottom: 0; left: 100% }
.marks .limit { bottom: 0; color: var(--metal); font-weight: 650 }
.marks .limit::before { content: ""; display: block; width: 3px; height: 1rem; margin: 0 auto 0.15rem; border-radius: 2px; background: var(--metal) }

/* The tray. */

.tray { display: flex; gap: 0.5rem }
.kinds { flex: 1; display: grid; grid-template-columns: repeat(4, 1fr); gap: 0.5rem }
.doors { display: grid; gap: 0.25rem }

.tray button {
  display: flex;
  align-items: center;
  justify-content: center;
  gap: 0.5rem;
  min-height: 0;
  padding: 0.25rem 0.6rem;
  border: 1px solid var(--line);
  border-radius: 12px;
  background: var(--panel);
  white-space: nowrap;
}

.tray button:hover { background: var(--raised) }
.kinds button { height: 4.5rem }
.kinds button[aria-pressed="true"] { border-color: var(--gold); background: var(--raised); box-shadow: 0 0 0 1px var(--gold) }
.kinds span { display: grid; text-align: start }
.kinds small { color: var(--gold) }
.kinds .too-dear small { color: var(--dim) }
.kinds .too-dear .portrait { opacity: 0.55 }
.doors button { border-radius: 8px; color: var(--dim) }
.doors button[aria-pressed="true"] { border-color: var(--aqua); color: var(--aqua) }
.portrait { flex: none; width: 3.5rem; height: auto }

/* The side panel. */

.brief hgroup { display: grid; gap: 0 }
.brief hgroup p { color: var(--dim); font-size: 0.75rem; letter-spacing: 0.06em; text-transform: uppercase }
.brief h2 { font-size: 1.4rem; line-height: 1.2 }
.aims { display: flex; align-items: center; gap: 0.6rem; color: var(--dim); font-size: 0.82rem; white-space: nowrap }
.aims > :first-child { margin-inline-end: auto }

.gold { --metal: #ffd166 }
.silver { --metal: #d5dcec }
.bronze { --metal: #e09a66 }
.medal { color: var(--metal) }
.medal::before { content: ""; display: inline-block; width: 0.75em; height: 0.75em; margin-inline-end: 0.35em; border-radius: 50%; background: var(--metal) }

.figures { display: grid; grid-template-columns: 1fr 0.8fr 1fr; gap: 0.5rem }
.figures dt { color: var(--dim); font-size: 0.75rem; letter-spacing: 0.06em; text-transform: uppercase }
.figures dd { margin: 0; font-size: 1.6rem; font-weight: 650; line-height: 1.15; font-variant-numeric: tabular-nums }
.figures small { color: var(--dim); font-size: 0.9rem; font-weight: 400 }

.outlook { color: var(--dim) }
.outlook.hopeful { color: var(--aqua) }

.turn-buttons { display: flex; gap: 0.4rem }
.turn-buttons .primary { flex: 1 }
.turn-buttons .run { width: 5.4rem; padding-inline: 0 }

.inspector { flex: 1; overflow-y: auto }
.inspector:focus-visible { outline: 2px solid var(--gold); outline-offset: -2px }
.inspector header { display: flex; align-items: center; gap: 0.75rem }
.inspector hgroup p { color: var(--dim); font-size: 0.82rem }
.inspector hgroup .today { color: var(--violet) }
.inspector .row { gap: 0.3rem }
.inspector .row button { padding-inline: 0.4rem }
.caution { color: var(--rose) }
.events { display: grid; gap: 0.3rem; padding: 0; list-style: none; font-size: 0.85rem }
.events :is(li, button) { display: flex; align-items: baseline; gap: 0.5rem }
.events button { flex: 1; justify-content: start; min-height: 0; padding: 0; border-radius: 0.7em; font: inherit; text-align: start; white-space: normal }
.events button span { text-decoration: underline dotted var(--dim); text-underline-offset: 0.2em }
.events button:is(:hover, [aria-current="true"]) { background: var(--line) }
.events b { flex: none; width: 2.9rem; border-radius: 1em; background: var(--aqua); color: var(--night); text-align: center }
.events .storm b { background: var(--rose) }

@media (pointer: coarse) { .events button { padding-block: 0.3rem } }

/* A mouse moors with a click, and loses its aim on the way to this button. */
@media (hover: hover) and (pointer: fine) { .moor { display: none } }

/* Dialogs. */

dialog { border: 1px solid var(--line); background: var(--panel); color: var(--cream) }
dialog::backdrop { background: rgb(12 10 30 / 0.55); backdrop-filter: none }
dialog h2 { font-size: 1.5rem }

.charters ol { display: grid; gap: 0.25rem; padding: 0; list-style: none }
.charters li { margin: 0 }
.charters li button { display: flex; align-items: center; gap: 0.75rem; width: 100%; padding: 0.55rem 0.75rem; border-radius: 10px }
.charters li button:is(:hover, [aria-current="true"]) { background: var(--raised) }
.charters b { width: 1.2rem; color: var(--gold); font: 1.15rem var(--font-heading); text-align: center }
.charters strong { margin-inline-end: auto }

/* The result sits low, and leaves the constellation in view. */
.ending { margin-block: auto 16dvh; text-align: center }
.ending::backdrop { background: linear-gradient(transparent 25%, rgb(12 10 30 / 0.7)) }
.ending footer { justify-content: center }
.award { display: grid; place-items: center; width: 4rem; height: 4rem; margin-inline: auto; border-radius: 50%; background: var(--metal); box-shadow: 0 0 2rem -0.4rem var(--metal); color: var(--night) }
.award svg { width: 2rem; height: 2rem }

.help { width: min(46rem, 100vw - 2rem); max-width: none }
.help h2 { outline: none }
.help p { color: var(--cream) }
.help ol { display: grid; gap: 0.35rem; padding-inline-start: 1.25rem }
.help li { margin: 0 }
.help strong { color: var(--gold) }
@media (width >= 48rem) { .help .shortcuts { display: grid; grid-template-columns: repeat(4, 1fr); gap: 0 1.5rem; font-size: 0.85rem } }
.cast { display: grid; grid-template-columns: repeat(auto-fit, minmax(15rem, 1fr)); gap: 0.25rem 1.25rem; padding: 0; list-style: none }
.cast li { display: flex; align-items: center; gap: 0.75rem }
.cast p { margin: 0 }

/* A narrow stage has no room for a picture beside each name. */
@container stage (width < 47rem) {
  .kinds button { flex-direction: column; gap: 0; padding-inline: 0; font-size: 0.78rem; line-height: 1.1 }
  .kinds span { text-align: center }
  .kinds .portrait { width: 2.3rem }
}

@container stage (width < 32rem) {
  .tray { flex-direction: column }
  .kinds { gap: 0.3rem }
  .doors { grid-template-columns: 1fr 1fr; gap: 0.3rem }
  .doors button { height: 2.25rem }
  .bands .climate span, .bands .heading { display: none }
  .bands .reach { font-size: 8px }
  .ahead .banner { gap: 0.5rem; padding: 0.15rem 0.4rem 0.15rem 0.6rem; font-size: 0.7rem; line-height: 1.15 }
}

/* In a narrow window, everything is in one column, with the task above the picture. */
@media (width < 58rem) {
  .game { align-content: start; width: auto; padding-inline: 0.5rem }
  .masthead h1 { font-size: clamp(1.1rem, 5vw, 1.55rem) }
  main { grid-template-columns: minmax(0, 1fr); gap: 0.5rem }
  aside { display: contents }
  aside > section { gap: 0.4rem; padding: 0.6rem 0.8rem }
  .brief { order: -1; font-size: 0.85rem }
  .brief hgroup { display: flex; flex-direction: row-reverse; justify-content: space-between; align-items: baseline }
  .brief h2 { font-size: 1.15rem }
  .inspector { min-height: 10rem }
}
