@import "stet/look";

/* The colors are those of the Camino's waymarks: a yellow shell on a blue tile. */
@palette { color: #1d4e9b; gray: warm }

:root {
  --font-heading: "Iowan Old Style", "Palatino Linotype", Palatino, Charter, Georgia, serif;
  --waymark-blue: #1d4e9b;
  --waymark-yellow: #f6c324;
  --doubt: #c2570c;
  --ride: #b0268f;
  --land: #f5f1e4;
  --trail: #b9b09a;
}

@media screen and (prefers-color-scheme: dark) {
  :root { --doubt: #f59e4b; --ride: #f08ad6; --land: #1f2320; --trail: #5c6157 }
}

.scallop { width: 1.75rem; height: 1.75rem; flex: none }
.scallop rect { fill: var(--waymark-blue) }
.scallop path { stroke: var(--waymark-yellow); stroke-width: 1.7; stroke-linecap: round }
.brand { font-family: var(--font-heading); font-size: 1.15rem }
.account { display: flex; align-items: center; gap: .5rem; color: inherit; text-decoration: none }
.pair { display: grid; grid-template-columns: 1fr 1fr; gap: 1rem }
h1 .badge { font-family: var(--font-sans); letter-spacing: 0; vertical-align: middle }
label input[role=combobox] { width: 100% }
.banner { display: flex; flex-wrap: wrap; align-items: center; gap: .75rem 1rem }
.banner > div { flex: 1 1 12rem }
.typed { white-space: pre-line; overflow-wrap: anywhere }
.waiting { padding: 0 .4rem; border-radius: 1rem; background: var(--waymark-yellow); color: #222; font-size: .75rem; font-weight: 700 }
.row-buttons { display: flex; justify-content: end }
.short-form { max-width: 30rem }

.sign-in { width: 100%; max-width: 24rem; margin-inline: auto }
.signed-out { visibility: hidden }
.sign-in-again { width: 26rem; border: 0; background: none; box-shadow: none }
.sign-in-again[open] { display: grid; gap: 1rem }
.sign-in-again > .row { order: -1 }
.sign-in-again::backdrop { background: var(--background) }
fieldset[name=code] { display: contents }

/* A walk, with what can be done about it alongside. On a phone, that comes first. */
.with-aside { display: grid; gap: 2rem; align-items: start; margin-top: 2rem }
.with-aside > * { min-width: 0 }

@media (min-width: 60rem) {
  .with-aside { grid-template-columns: 1fr 21rem }
  .with-aside > aside { order: 1; position: sticky; top: 4.5rem; max-height: calc(100dvh - 5.5rem); overflow-y: auto }
}

/* On a phone the nav is at the bottom, and a count sits on its icon's shoulder. */
@media (max-width: 40rem) {
  nav a:has(.waiting) { position: relative }
  .waiting { position: absolute; top: .15rem; left: calc(50% + .5rem) }
}

@media print {
  .shell > header { display: none }
}
