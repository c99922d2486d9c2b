.strip {
  --ink: light-dark(#cbc4b2, #555c56);
  display: grid;
  grid-template-columns: repeat(14, 1fr);
  gap: 2px;
  width: min(17.5rem, 52vw);
}

.strip button {
  display: flex;
  align-items: end;
  width: 100%;
  min-width: 0;
  height: 1.6rem;
  min-height: 0;
  padding: 0;
  border-bottom: 1px solid var(--ink);
  border-radius: 0;
}

.strip button:hover { background: var(--rule) }
.strip span { width: 100%; border-radius: 2px 2px 0 0; background: var(--ink) }

.doubtful { --ink: var(--doubt) }
.ruled { --ink: var(--watch) }
.strip .off { align-items: center; justify-content: center; background: var(--day-off) }
.strip .doubtful, .strip .ruled { background: color-mix(in srgb, var(--ink) 18%, transparent) }

.strip small {
  color: var(--foreground);
  font-size: 0.65rem;
  line-height: 1;
  writing-mode: vertical-rl;
}

.key { margin-inline-start: 0.75rem; white-space: nowrap }

.key::before {
  content: "";
  display: inline-block;
  width: 0.7rem;
  height: 0.7rem;
  margin-inline-end: 0.3rem;
  border-radius: 2px;
  background: var(--ink);
}

.key.off::before { background: var(--day-off); box-shadow: inset 0 0 0 1px var(--muted-foreground) }
