@import "stet/look";

@palette { color: #6cc8f0 }

:root {
  --font-heading: "Iowan Old Style", "Palatino Linotype", Palatino, Georgia, serif;
  --radius: 10px;
  --night: #0b1730;
  --panel: #13264a;
  --edge: #2a4573;
  --ice: #bfeaff;
  --faint: #9db4d6;
  --sun: #ffd166;
  --crack: #ff9d96;
}

html, body { background: var(--night) }

/* The page narrows in a short window, so that the desk stays in sight under the picture. */
main {
  width: min(100%, max(900px, (100dvh - 250px) * 1200 / 530), 1500px);
  margin: 0 auto;
  padding: 0 16px 24px;
  background: none;
}

.masthead { display: flex; align-items: center; gap: 4px; min-height: 56px }
.masthead h1 { margin: 0 auto 0 0; color: var(--ice); font-size: 1.5rem; font-weight: 400 }

/* The picture */

.door { position: relative; overflow: hidden; border-radius: 14px }
.door canvas { position: absolute; width: 100%; height: 100% }
.pieces { position: absolute; inset: 0; outline: none }

.pieces button {
  position: absolute;
  min-width: 0;
  min-height: 0;
  padding: 0;
  border-radius: 6px;
  background: none;
  cursor: pointer;
  touch-action: manipulation;
  -webkit-tap-highlight-color: transparent;
}

.pieces button.shaded { cursor: not-allowed }
.pieces button:focus-visible { outline: 2px solid var(--sun); outline-offset: 0 }

/* The calendar */

.calendar { display: flex; align-items: center; gap: 16px; margin: 14px 0 }
.calendar ol { display: flex; flex: 1; gap: 3px; margin: 0; padding: 0; list-style: none }
.figure { min-width: 2.6rem; margin: 0; color: var(--faint); font-size: .8rem; text-align: center }
.figure strong { display: block; color: var(--ice); font: 1.9rem/1 var(--font-heading) }
.record strong { color: var(--sun) }

.calendar li {
  --warmth: #ffd16638;
  display: grid;
  flex: 1;
  justify-items: center;
  min-width: 0;
  margin: 0;
  padding: 6px 2px 2px;
  border-radius: 7px;
  background-color: var(--panel);
  color: var(--faint);
  font-size: .78rem;
}

.calendar li svg { width: 19px; height: 19px }
.calendar .past { opacity: .45 }
.calendar [aria-current=true] { color: white; box-shadow: inset 0 0 0 2px var(--ice) }

/* A sunny day is lit on the side that will melt. */
.calendar .left_sun { background-image: linear-gradient(to right, var(--warmth) 50%, #0000 50%) }
.calendar .right_sun { background-image: linear-gradient(to left, var(--warmth) 50%, #0000 50%) }
.calendar .left_sun svg { margin-right: 50%; color: var(--sun) }
.calendar .right_sun svg { margin-left: 50%; color: var(--sun) }

/* The front desk */

.desk {
  display: flex;
  align-items: center;
  gap: 12px 24px;
  min-height: 92px;
  padding: 12px 20px;
  border-radius: 14px;
  background: var(--panel);
}

.desk [role=status] { flex: 1 }
.line { margin: 0; color: var(--ice); font: 1.2rem/1.4 var(--font-heading); letter-spacing: .04em }
.note { margin: 6px 0 0; color: var(--faint); font-size: 1rem }
.refusal { color: var(--crack) }

.line mark {
  padding: 0;
  background: none;
  color: var(--crack);
  text-decoration: underline wavy;
  text-underline-offset: 5px;
}
