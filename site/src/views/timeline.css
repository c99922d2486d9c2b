.timeline {
  --names: 6rem;
  --hatch: repeating-linear-gradient(135deg, color-mix(in srgb, var(--doubt) 55%, transparent) 0 2px, transparent 2px 6px);
  margin: 0;
}

figcaption {
  display: flex;
  flex-wrap: wrap;
  justify-content: space-between;
  gap: 0 1rem;
  margin: 0 0 0.35rem;
}

.shared-key { display: flex; align-items: center; gap: 0.4rem; font-size: 0.78rem }
.shared-key::before { content: ""; width: 1.2rem; height: 0.8rem; background: var(--hatch) }

.lane {
  display: grid;
  grid-template-columns: var(--names) 1fr;
  align-items: center;
  border-top: 1px solid var(--rule);
}

.once { border-top-color: var(--foreground); font-weight: 600 }
.name { display: flex; align-items: center; gap: 0.4rem; font-size: 0.85rem }

.track {
  position: relative;
  height: 3rem;
  background-image: linear-gradient(90deg, var(--rule) 1px, transparent 1px);
}

.shared { position: absolute; inset-block: 0; background: var(--hatch) }

.source-watch { --ink: var(--watch) }
.source-phone { --ink: var(--phone) }
.source-hand { --ink: var(--hand) }

.block {
  position: absolute;
  bottom: 0.35rem;
  min-width: 3px;
  height: 1.3rem;
  border-radius: 3px;
  background: var(--ink);
}

.block b {
  position: absolute;
  bottom: calc(100% + 2px);
  left: 50%;
  padding-inline: 2px;
  border-radius: 3px;
  background: var(--sheet);
  font-size: 0.75rem;
  line-height: 1.2;
  translate: -50%;
}

.all-day {
  position: absolute;
  inset: 0.5rem 0;
  align-content: center;
  border: 1.5px dashed var(--ink);
  border-radius: 0.4rem;
  background: color-mix(in srgb, var(--ink) 14%, var(--sheet));
  font-size: 0.85rem;
  text-align: center;
}

.hours {
  position: relative;
  height: 1.2rem;
  margin-left: var(--names);
  border-top: 1px solid var(--rule);
}

.hours span {
  position: absolute;
  top: 2px;
  color: var(--muted-foreground);
  font-size: 0.7rem;
  translate: -50%;
  white-space: nowrap;
}

dl { display: block; max-height: 16rem; margin: 0; overflow-y: auto; font-size: 0.85rem }
dd { margin: 0 }

@media (max-width: 40rem) {
  .timeline { --names: 4.8rem }
  .name { font-size: 0.75rem }
  .block b { font-size: 0.6rem }
  .hours span:nth-child(even), .once .block b { display: none }
}
