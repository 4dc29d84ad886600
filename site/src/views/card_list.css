.my-cards { flex: none; }
.card-list { width: min(32rem, 94vw); }

header { display: flex; align-items: center; }
h2 { flex: 1; margin: 0; }

.list { outline: none; }
.list li { display: flex; align-items: center; gap: 0.5rem; padding-block: 0.2rem; }
.entry { flex: 1; display: grid; justify-content: stretch; justify-items: start; gap: 0; min-width: 0; padding: 0.4rem 0.6rem; border-radius: var(--radius); text-align: start; }
button.entry:hover, .entry[aria-current="true"] { background: var(--muted); }
.name { font-weight: 600; overflow-wrap: anywhere; }
.entry small { color: var(--muted-foreground); }
