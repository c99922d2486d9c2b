.nearby { margin: 0 }
figcaption { display: flex; flex-wrap: wrap; gap: 0 1.25rem; margin: 0 }
figcaption .caption { margin-right: auto }
.repair-key, .usual-key { display: flex; align-items: center; gap: 0.4rem; font-size: 0.78rem }
.repair-key::before, .usual-key::before { content: ""; width: 1.2rem }
.repair-key::before { height: 0.8rem }

.plot {
  position: relative;
  display: flex;
  gap: 1%;
  height: 5.5rem;
  margin-block: 1.4rem 1.2rem;
  border-bottom: 1px solid var(--rule);
}

.day { position: relative; flex: 1; min-width: 0; height: 100%; padding: 0; text-align: center }
.day.off { background: var(--day-off) }
.day > span { position: absolute; inset-inline: 0 }

.bar, .outline { bottom: 0; border-radius: 4px 4px 0 0 }
.bar { background: light-dark(#d5cfbf, #4a504b) }
.day:hover .bar { filter: brightness(0.92) }
.day[aria-current="true"] .bar { background: var(--doubt) }

.outline, .repair-key::before {
  border: 2px solid var(--primary-text);
  background: color-mix(in srgb, var(--watch) 25%, var(--sheet));
}

.usual { position: absolute; inset-inline: 0; pointer-events: none }
.usual, .usual-key::before { border-top: 1px dashed var(--muted-foreground) }

.count, .date { color: var(--muted-foreground); font-size: 0.7rem; white-space: nowrap }

.day > .count {
  inset-inline: 50% auto;
  z-index: 1;
  margin-bottom: 2px;
  translate: -50%;
  background: var(--sheet);
  line-height: 1.1;
}

.date { top: calc(100% + 3px) }
.day[aria-current="true"] > span { color: var(--foreground); font-weight: 700 }

@media (prefers-reduced-motion: no-preference) {
  .bar, .count, .usual { transition: height 0.5s, bottom 0.5s }
}

@media (max-width: 40rem) {
  .day:not([aria-current="true"], .off) .count { display: none }
}
