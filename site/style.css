@import "stet/look";

@palette { color: #6cc8f0 }

:root {
  --font-heading: "Iowan Old Style", "Palatino Linotype", Palatino, Georgia, serif;
  --radius: 10px;
  --night: #0b1730;
  --panel: #13264a;
  --edge: #2a4573;
  --ice: #bfeaff;
  --faint: #9db4d6;
  --sun: #ffd166;
  --crack: #ff9d96;
}

html, body { background: var(--night) }

/* The page narrows in a short window, so that the desk stays in sight under the picture. */
main {
  width: min(100%, max(900px, (100dvh - 250px) * 1200 / 530), 1500px);
  margin: 0 auto;
  padding: 0 16px 24px;
  background: none;
}

.masthead { display: flex; align-items: center; gap: 4px; min-height: 56px }
.masthead h1 { margin: 0 auto 0 0; color: var(--ice); font-size: 1.5rem; font-weight: 400 }

/* The picture */

.door { position: relative; overflow: hidden; border-radius: 14px }
.door canvas { position: absolute; width: 100%; height: 100% }
.pieces { position: absolute; inset: 0; outline: none }

.pieces button {
  position: absolute;
  min-width: 0;
  min-height: 0;
  padding: 0;
  border-radius: 6px;
  background: none;
  cursor: pointer;
  touch-action: manipulation;
  -webkit-tap-highlight-color: transparent;
}

.pieces button.shaded { cursor: not-allowed }
.pieces button:focus-visible { outline: 2px solid var(--sun); outline-offset: 0 }

/* The front desk */

.desk { min-height: 96px }
.line { margin: 0; color: var(--ice); font: 1.2rem/1.4 var(--font-heading); letter-spacing: .04em }
.note { margin: 6px 0 0; color: var(--faint); font-size: 1rem }
.refusal { color: var(--crack) }

.line mark {
  padding: 0;
  background: none;
  color: var(--crack);
  text-decoration: underline wavy;
  text-underline-offset: 5px;
}
