.stage {
  grid-area: stage;
  position: relative;
  anchor-name: --stage;
  display: grid;
  grid-template: minmax(0, 1fr) auto / minmax(0, 1fr);
  background: radial-gradient(ellipse at 50% 45%, #27615a, var(--mat) 60%, #0f302d);
  color: #f4f1e8;
}

.scene {
  width: 100%;
  height: 100%;
  cursor: grab;
  touch-action: none;
  user-select: none;
  outline-offset: -2px;
}

.recenter { position: absolute; right: 0.75rem; top: 0.75rem; }

.pull-bar {
  display: flex;
  align-items: center;
  gap: 1rem;
  padding: 0.7rem 1rem;
  background: #0a2422c0;
}

.pull-bar input { flex: 1; min-width: 0; --ring: var(--gold); --input: #ffffff50; }
.angle { width: 2.6rem; text-align: end; font-size: 1.1rem; }

.pull {
  padding: 0.6rem 1.5rem;
  border: 0;
  border-radius: 2rem;
  background: var(--gold);
  color: #2c2205;
  font-size: 1.05rem;
  font-weight: 700;
}

.pull:hover { background: #ffe08a; }

@media screen and (max-width: 62rem) {
  .stage { order: -1; height: var(--stage-height); }
  .pull-bar { padding-block: 0.4rem; }
  .pull { padding-block: 0.3rem; }
}

@media screen and (max-width: 62rem) and (min-height: 36rem) {
  .stage { position: sticky; top: 0; z-index: 1; }
}
