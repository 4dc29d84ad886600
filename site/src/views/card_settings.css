.settings { display: grid; gap: 0.5rem; }
label { gap: 0.1rem; margin: 0; font-size: 0.9rem; }

.refusal { margin: 0; font-size: 0.9rem; color: light-dark(#9a4a00, #ffb878); }
