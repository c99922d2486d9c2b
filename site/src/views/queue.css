.desk {
  display: grid;
  grid-template-columns: 21rem minmax(0, 1fr);
  gap: 1.25rem;
  align-items: start;
}

.desk:not(:has(.ticket)) { grid-template-columns: minmax(0, 1fr); gap: 0 }

.queue { display: grid; gap: 1rem; max-height: 58rem; padding: 2px; overflow: auto }
section { display: grid; gap: 0.25rem; align-content: start; --flag: var(--rule) }
.stakes-decisive { --flag: var(--hand) }
.stakes-shared { --flag: var(--doubt) }
.settled { --flag: var(--watch) }

section h2 {
  display: flex;
  align-items: center;
  gap: 0.5rem;
  margin-bottom: 0.15rem;
  font: 600 0.8rem var(--font-sans);
  white-space: nowrap;
}

section h2::before {
  content: "";
  width: 0.6rem;
  height: 0.6rem;
  border-radius: 50%;
  background: var(--flag);
}

section h2 span, small { color: var(--muted-foreground); font-weight: 400 }

.tickets { display: grid; gap: 0.25rem }

.ticket {
  display: grid;
  grid-template-columns: minmax(0, 1fr) auto;
  gap: 0 0.5rem;
  align-items: baseline;
  width: 100%;
  padding: 0.45rem 0.75rem;
  border: 1px solid var(--rule);
  border-radius: 0.6rem;
  text-align: start;
}

.ticket:hover { background: var(--sheet) }

.ticket[aria-current="true"] {
  border-color: var(--primary-text);
  background: var(--sheet);
  box-shadow: 0 0 0 1px var(--primary-text);
}

.proviso { color: var(--muted-foreground); font-size: 0.72rem; text-align: end }
.change { font-size: 0.85rem; font-variant-numeric: tabular-nums; text-align: end }

.hints {
  display: flex;
  flex-wrap: wrap;
  justify-content: center;
  gap: 0.5rem 1.25rem;
  max-width: none;
  margin-top: 0.75rem;
  color: var(--muted-foreground);
  font-size: 0.8rem;
}

/* On a narrow screen the queue is a strip that scrolls sideways, above the case. */
@media (max-width: 60rem) {
  .desk { grid-template-columns: minmax(0, 1fr) }
  .queue { display: flex }
  .hints { display: none }
  section h2 { position: sticky; left: 0; width: fit-content }
  .tickets { grid-auto-flow: column; grid-auto-columns: 18rem }
}
