@import "stet/look";

@palette { color: #1f6b62; gray: warm }

:root {
  --font-heading: "Iowan Old Style", "Palatino Linotype", Palatino, Georgia, serif;
  --font-size: 15px;
  --mat: #16403c;
  --gold: #ffd257;
  --jam: hsl(354 92% 58%);
  --overhang: hsl(27 98% 58%);
  --stage-height: max(min(54dvh, 105vw), 17rem); /* This is on a narrow screen. */
  --desk: light-dark(#faf6ee, #1b1a18);
}

@page { margin: 9mm; }

.app {
  display: grid;
  grid-template: auto minmax(0, 1fr) / minmax(0, 1fr);
  height: 100dvh;
  background: var(--desk);
}

.app > header {
  display: flex;
  align-items: center;
  gap: 0 1.5rem;
  padding: 0.35rem 1rem 0;
  border-bottom: 1px solid var(--border);
}

.app h1 {
  display: flex;
  align-items: center;
  gap: 0.5rem;
  margin: 0;
  font-size: 1.2rem;
  white-space: nowrap;
}

.app > header [role="tablist"] { flex: 1; min-width: 0; border: 0; box-shadow: none; }
.solved { color: light-dark(#17824a, #5cf29a); }
.guide { width: min(40rem, 94vw); }
.confirm { overflow-wrap: anywhere; }

.app > main { padding: 0; }

.table {
  display: grid;
  grid-template: "report stage bench" minmax(0, 1fr) / 16.5rem minmax(0, 1fr) 19.5rem;
  height: 100%;
  margin: 0;
  padding: 0;
}

/* Notices go in the stage's top corner, where there are no buttons, and stop short of Front view. */
@supports (position-anchor: --stage) {
  .toasts {
    position-anchor: --stage;
    --toasts-inset: anchor(top, 6rem) auto auto anchor(left, 0px);
    width: min(21rem, anchor-size(width, 100vw) - 9rem);
    margin-inline: 0.5rem;
  }
}

/* They move into an open dialog. The pattern has no controls at its foot, but these two do. */
.printout .toasts { --toasts-inset: auto auto 1rem 1rem; }
:is(.guide, .card-list) .toasts { visibility: hidden; }

/* A small stage has room for only the newest. */
@media screen and (max-width: 62rem) and (max-height: 44rem), screen and (max-width: 22rem) {
  .toast:not(:first-child) { display: none; }
}

/* On a narrow screen the page scrolls, and the stage stays in view above the controls. */
@media screen and (max-width: 62rem) {
  .app { display: block; height: auto; min-height: 100dvh; }
  .app > header { display: grid; grid-template: "name name help" "tabs mine mine" / minmax(0, 1fr) auto auto; column-gap: 0.5rem; }
  .app > header > h1 { grid-area: name; }
  .app > header > [role="tablist"] { grid-area: tabs; }
  .app > header > .my-cards { grid-area: mine; }
  .app > header > .icon { grid-area: help; }
  .table { display: flex; flex-direction: column; gap: 0.75rem; height: auto; padding-bottom: 1rem; }
}
