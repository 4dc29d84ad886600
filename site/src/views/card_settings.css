.settings { display: grid; gap: 0.5rem; }
label { gap: 0.1rem; margin: 0; font-size: 0.9rem; }

.sides { display: grid; grid-template-columns: repeat(2, minmax(0, 1fr)); gap: 0.5rem; }
.presets { display: flex; flex-wrap: wrap; gap: 0.3rem; }
.presets button { flex: 1 0 30%; padding-inline: 0.3rem; }
.presets [aria-pressed="true"] { box-shadow: 0 0 0 2px var(--primary); }
.segmented { display: flex; }
.segmented button { flex: 1; padding-inline: 0.3rem; }

.refusal { margin: 0; font-size: 0.9rem; color: light-dark(#9a4a00, #ffb878); }

@media screen and (max-width: 62rem) {
  .settings { margin-inline: 1rem; }
}
