.outcome {
  position: absolute;
  inset: auto 0.75rem 4.9rem;
  display: flex;
  justify-content: center;
  pointer-events: none;
}

.banner {
  display: flex;
  flex-wrap: wrap;
  align-items: center;
  justify-content: center;
  gap: 0.4rem 0.6rem;
  padding: 0.45rem 0.9rem;
  border-left: 5px solid var(--overhang);
  border-radius: var(--radius);
  background: var(--desk);
  color: var(--foreground);
  box-shadow: 0 4px 18px #0005;
  pointer-events: auto;
}

.banner p { margin: 0 0.3rem 0 0; }
.jam { border-color: var(--jam); }
.success { border-color: #2fc474; }

@media screen and (max-width: 62rem) {
  .outcome { inset: auto 0.4rem 3.6rem; }
  .banner { padding: 0.25rem 0.5rem; font-size: 0.9rem; }
}
