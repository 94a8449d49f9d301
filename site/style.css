@import "stet/look";

@palette { color: #6cc8f0 }

:root {
  --font-heading: "Iowan Old Style", "Palatino Linotype", Palatino, Georgia, serif;
  --radius: 10px;
  --night: #0b1730;
  --panel: #13264a;
  --edge: #2a4573;
  --ice: #bfeaff;
  --faint: #9db4d6;
  --sun: #ffd166;
  --crack: #ff9d96;
}

html, body { background: var(--night) }
h2 { font: 1.5rem/1.3 var(--font-heading) }

/* The page narrows in a short window, so that the desk stays in sight under the picture. */
main {
  --around-picture: 250px;
  width: min(100%, max(900px, (100dvh - var(--around-picture)) * 1200 / 530), 1500px);
  margin: 0 auto;
  padding: 0 16px 12px;
  background: none;
}

main:has(.rival) { --around-picture: 288px }

.masthead { display: flex; align-items: center; gap: 4px; min-height: 56px }
.masthead h1 { margin: 0 auto 0 0; color: var(--ice); font-size: 1.5rem; font-weight: 400 }

.bad-link {
  display: flex;
  align-items: start;
  justify-content: space-between;
  gap: 8px;
  margin-bottom: 10px;
  padding: 10px 8px 12px 20px;
  border: 1px solid var(--crack);
  border-radius: 14px;
  background: var(--panel);
  overflow-wrap: anywhere;
}

.bad-link p:first-child { margin: 4px 0; font-size: 1rem }

/* The picture */

.door { position: relative; overflow: hidden; border-radius: 14px }
.door canvas { position: absolute; width: 100%; height: 100% }

.dateline {
  position: absolute;
  bottom: 0;
  left: 50%;
  translate: -50%;
  margin: 0;
  padding: 2px 14px 1px;
  border-radius: 10px 10px 0 0;
  background: var(--night);
  color: var(--ice);
  font-size: 1rem;
  font-style: italic;
  white-space: nowrap;
}

.pieces { position: absolute; inset: 0; outline: none }

.pieces button {
  position: absolute;
  min-width: 0;
  min-height: 0;
  padding: 0;
  border-radius: 6px;
  background: none;
  cursor: pointer;
  touch-action: manipulation;
  -webkit-tap-highlight-color: transparent;
}

.pieces button.shaded { cursor: not-allowed }
.pieces button:focus-visible { outline: 2px solid var(--sun); outline-offset: 0 }

/* The forecast strip */

.forecast { display: flex; align-items: center; gap: 16px; margin-top: 12px }
.figure { min-width: 2.6rem; margin: 0; color: var(--faint); font-size: .8rem; text-align: center }
.figure strong { display: block; color: var(--ice); font: 1.9rem/1 var(--font-heading) }
.record strong { color: var(--sun) }

.forecast ol {
  display: grid;
  grid-template-columns: repeat(auto-fit, minmax(34px, 1fr));
  flex: 1;
  gap: 3px;
  margin: 0;
  padding: 0;
  list-style: none;
}

.forecast li {
  --warmth: #ffb43d80;
  display: grid;
  flex: 1;
  justify-items: center;
  min-width: 0;
  margin: 0;
  padding: 6px 2px 2px;
  border-radius: 7px;
  background-color: var(--panel);
  color: var(--faint);
  font-size: .78rem;
}

.forecast li svg { width: 19px; height: 19px }
.forecast .past { opacity: .45 }
.forecast [aria-current=true] { color: white; box-shadow: inset 0 0 0 2px var(--ice) }

/* A sunny day is lit on the side that will melt, and its sun leans that way as far as there's room. */
.forecast svg { --lean: clamp(0px, 100% - 26px, 50%) }
.forecast .left_sun { background-image: linear-gradient(to right, var(--warmth), #0000 70%) }
.forecast .right_sun { background-image: linear-gradient(to left, var(--warmth), #0000 70%) }
.forecast .left_sun svg { margin-right: var(--lean); color: var(--sun) }
.forecast .right_sun svg { margin-left: var(--lean); color: var(--sun) }

/* The front desk */

.desk {
  display: flex;
  align-items: center;
  gap: 12px 24px;
  min-height: 112px;
  margin-top: 12px;
  padding: 12px 20px;
  border-radius: 14px;
  background: var(--panel);
}

.desk [role=status] { flex: 1 }
.desk button:not(.primary) { background: var(--edge) }
.desk button:enabled:hover { filter: brightness(1.15) }
.desk:has(.rival) { flex-wrap: wrap; row-gap: 6px }
.rival { flex-basis: 100%; margin: 0; padding-bottom: 6px; border-bottom: 1px solid var(--edge); font-size: 1rem }
.rival svg { display: inline; margin-right: 8px; color: var(--sun); vertical-align: -.15em }
.rival strong { display: inline-block; color: var(--sun) }
.line { margin: 0; color: var(--ice); font: 1.2rem/1.4 var(--font-heading); letter-spacing: .04em }
.note { margin: 6px 0 0; color: var(--faint); font-size: 1rem }
.refusal { color: var(--crack) }

/* A refusal that has risen over the picture lets taps through to the ice. */
.reason > p { position: relative }
.lifted { border-radius: 2px; background: var(--panel); box-shadow: 0 0 0 7px var(--panel); pointer-events: none }

.glossed { text-wrap: wrap }
.glossed span { display: inline-grid; justify-items: center; margin-right: .35em }
.glossed span::after { content: attr(data-part); color: var(--faint); font-size: .75rem; font-style: italic; line-height: 1 }

.line mark {
  padding: 0;
  background: none;
  color: var(--crack);
  text-decoration: underline wavy;
  text-underline-offset: 5px;
}
.note strong { color: var(--sun) }
.note b { color: white; font-weight: 500 }

/* A browser gives a near miss to the nearest button, and a hint can't be taken back. */
.desk .hint { margin-right: 14px }
.untouchable { pointer-events: none }

/* Closing day. The poem lies over the right of the picture, and a long one runs on below it. */

.hotel { display: grid; grid-template: auto auto auto 1fr / minmax(0, 60fr) minmax(0, 40fr) }
.hotel > * { grid-column: 1 / -1 }
.hotel > .door { grid-row: 1 }
.closed > .desk { grid-column: 1; flex-wrap: wrap }
.closed > .desk [role=status] { flex-basis: 100% }
.poem-below { display: none }

.hotel > .closing {
  z-index: 1;
  grid-area: 1 / 2 / -1;
  align-self: start;
  margin: 22px 22px 0;
  box-shadow: 0 12px 40px #0008;
  animation: appear .7s .4s backwards;
}

.paper { padding: 8px 22px 20px; border-radius: 8px; background: #fbf7ec; color: #1d2b4a; text-align: center }
.paper :is([role=tablist], footer) { justify-content: center }
.paper h2 { margin: 18px 0 0; font-style: italic }
.dates { margin: 2px 0 0; color: #5a6885; font-size: .8rem }
.poem { margin: 14px 0 18px; padding: 0; font: 1.05rem/1.4 var(--font-heading); list-style: none }
.poem li { margin: 0; animation: appear .6s backwards }
.poem li:nth-child(4n) { margin-bottom: .6em }
.melting { color: #0b76b8; text-decoration: underline dotted; text-underline-offset: 3px }

@keyframes appear {
  from { opacity: 0; translate: 0 -8px }
}

/* Stamps. A plain one is an outline, and a gold one is a star on a solid disc. */

.stamp { display: inline-grid; flex: none; place-items: center; width: 1em; height: 1em; border-radius: 50% }
.plain-stamp svg { width: 100%; height: 100% }
.gold-stamp { background: var(--sun); color: #5c3b00; rotate: -12deg }
.gold-stamp svg { width: 70%; height: 70%; fill: currentColor }
.streak { margin: 0; font-size: .8rem; text-align: center }
.streak strong { display: block; font: 1.9rem/1 var(--font-heading) }

.award { display: flex; align-items: center; gap: 12px; padding: 8px 0 10px; border-bottom: 1px dashed #c9c0a8 }
.award .stamp { font-size: 42px }
.award .plain-stamp { color: #0b76b8 }
.verdict { flex: 1; margin: 0; font-size: .85rem; line-height: 1.3; text-align: left }

/* Dialogs */

.leaflet { width: min(42rem, 100vw - 20px); max-width: none; background: var(--panel) }
.leaflet > header { display: flex; align-items: center; justify-content: space-between }
.leaflet > header h2 { margin: 0; color: var(--ice) }
button.ghost:hover { background: var(--edge) }

.brochure { display: grid; gap: 6px; padding: 0; list-style: none }
.brochure > li { display: grid; margin: 0; border-radius: 10px; background: var(--night) }
.brochure > li > .ghost { justify-self: end; margin: 0 4px 4px; color: var(--ice) }

.brochure .plain {
  display: flex;
  align-items: center;
  justify-content: space-between;
  gap: 12px;
  width: 100%;
  padding: 10px 14px;
  border-radius: 10px;
  text-align: left;
  white-space: normal;
}

.brochure .plain:hover { background: var(--edge) }
.brochure > li:has(> [aria-current=true]) { outline: 2px solid var(--ice); outline-offset: -2px }
.brochure i { display: block; color: var(--faint); font: italic 1.05rem/1.4 var(--font-heading) }
.score { display: flex; align-items: center; gap: 6px; color: var(--faint); white-space: nowrap }
.score.matched { color: var(--sun) }

/* This dialog hangs from the top, so that its tabs and arrows stay put as its height changes. */
.leaflet:has(.brochure, .guest-book) { margin-top: 20px }

.guest-book > header { display: flex; align-items: center; margin: 8px 0 }
.guest-book > header h3 { width: 9.5rem; margin: 0; color: var(--ice); font: 1.2rem var(--font-heading); text-align: center }
.guest-book > header .streak { margin-left: auto; color: var(--faint) }
.guest-book .streak strong { color: var(--sun) }
.guest-book [aria-disabled=true] { opacity: .35; cursor: default }
.weekdays { color: var(--faint); font-size: .75rem; text-align: center }

.weekdays, .guest-book > ol {
  display: grid;
  grid-template-columns: repeat(7, minmax(0, 1fr));
  gap: 3px;
  margin: 0 0 3px;
  padding: 0;
  list-style: none;
}

.guest-book > ol > li { display: flex; flex-direction: column; margin: 0; border-radius: 8px; background: var(--night) }
.guest-book .on-show { box-shadow: inset 0 0 0 2px var(--ice) }

.guest-book li > button { min-width: 0; height: auto; padding: 2px 0; border-radius: 8px; white-space: normal }
.guest-book li > .ghost { gap: 3px; min-height: 26px; color: var(--ice); font-size: .75rem; line-height: 1 }
.guest-book li > .ghost svg { width: 13px; height: 13px }
.guest-book li > .plain { display: flex; flex: 1; flex-flow: wrap; place-content: start center; align-items: center; gap: 0 4px; min-height: 48px }
.guest-book li > .plain:enabled:hover { background: var(--edge) }
.guest-book li > :disabled { color: #6c82a6; opacity: 1 }
.guest-book .plain b { min-width: 24px; border-radius: 12px; font-weight: 500; line-height: 24px; text-align: center }
.guest-book [aria-current=true] b { background: var(--ice); color: var(--night) }
.guest-book .plain small { width: 100%; color: var(--faint); font-size: .75rem; text-align: center }
.guest-book .stamp { font-size: 20px }
.guest-book .plain-stamp { color: var(--ice) }
.legend { display: flex; flex-wrap: wrap; gap: 4px 16px; margin: 10px 0 0; color: var(--faint); font-size: .8rem }
.legend > span { display: flex; align-items: center; gap: 6px }

.leaflet input { width: 100%; height: auto; padding: 10px 14px; background: var(--night); font: 1.3rem var(--font-heading) }
.workshop { max-width: none }
.workshop [role=status] { min-height: 4rem; overflow-wrap: anywhere }

.rules { color: #d5e2f5; font-size: .95rem; line-height: 1.5 }
.rules h3 { margin: 14px 0 2px; color: var(--sun) }
.rules :is(p, ul) { margin: 4px 0 }
.rules samp { color: var(--ice); font: italic 1.1em var(--font-heading) }
.rules .stamp { font-size: 1.15em; vertical-align: -.2em }
.rules .example { margin-top: 10px; font-size: 1.1rem; text-align: center }

@media (760px < width <= 1050px) {
  .masthead h1 { font-size: 1.15rem }
  .hotel > .closing { margin: 10px 10px 0; padding-inline: 10px }
  .poem { font-size: .9rem }
}

/* views/door.stet changes to its narrow stage at the same width. */
@media (max-width: 760px) {
  main { max-width: 480px; padding: 0 8px 12px }
  .masthead { gap: 0; min-height: 48px }
  .masthead h1 { font-size: 1.1rem; line-height: 1.1 }
  .masthead button { padding: 0 10px }
  .hotel { display: block }
  .poem-below { display: inline }
  .dateline { font-size: .85rem }
  .desk { flex-wrap: wrap; margin-top: 8px; padding: 12px }
  .desk [role=status] { flex-basis: 100% }

  /* Hint has the first column, which Undo and Start over stay out of even when Hint has gone. */
  .desk .row { display: grid; flex: 1; grid-template-columns: repeat(2, minmax(0, 4fr)) minmax(0, 5fr); gap: 6px }
  .desk .undo { grid-column: 2 }
  .desk .challenge { grid-column: span 2 }
  .desk .end { margin: 0 }
  .desk button { gap: 4px; padding: 0 4px; white-space: normal }

  .line { font-size: 1rem }
  .note, .rival { font-size: .92rem }
  .forecast { align-items: start; gap: 6px }
  .forecast ol { display: grid; grid-template-columns: repeat(7, 1fr) }
  .hotel > .closing { margin: 8px 0 0 }
  .paper { padding-inline: 12px }
  .guest-book { margin-inline: -10px }
  .guest-book li > .plain { flex-flow: column; justify-content: start }
  .guest-book li > .ghost { min-height: 34px }
  .guest-book li > .ghost svg { display: none }
  .guest-book .plain small { margin-top: 2px; font-size: .7rem; line-height: 1 }
}

@media (prefers-reduced-motion: reduce) {
  .hotel > .closing, .poem li { animation: none }
}
