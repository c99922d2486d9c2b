.race {
  display: grid;
  grid-template-columns: minmax(0, 5fr) minmax(0, 7fr);
  gap: 1rem 2.5rem;
  align-items: center;
  padding: 1.1rem 1.75rem;
  border-radius: 1rem;
  background: var(--pine);
  color: #f4f1e6;
}

h1 { margin: 0.15rem 0 0.3rem; font-size: 1.9rem; line-height: 1.15 }
.eyebrow, .key, .chance { color: #aecbc0; font-size: 0.78rem }
.key { margin-top: 0.4rem }
.outlook { color: #d9e6df }
.without { color: #f3c35b }

.teams {
  display: grid;
  grid-template-columns: fit-content(35%) 1fr auto auto;
  gap: 0.2rem 0.9rem;
  max-height: 11rem;
  margin: 0;
  padding: 0;
  overflow-y: auto;
}

li {
  --mark: #f3c35b;
  display: grid;
  grid-column: 1 / -1;
  grid-template-columns: subgrid;
  align-items: center;
  margin: 0;
}

.chance-out { --mark: #7fa398; color: #aecbc0 }
li:not(.chance-out) .chance { color: var(--mark) }
.team { overflow: hidden; text-overflow: ellipsis; white-space: nowrap }
.average { font-variant-numeric: tabular-nums; font-weight: 600; text-align: end }

.track {
  position: relative;
  height: 14px;
  background: linear-gradient(#fff2, #fff2) center / 100% 1px no-repeat;
}

.band, .dot { position: absolute; border-radius: 7px; background: var(--mark) }
.band { inset-block: 2px; opacity: 0.35 }
.dot { width: 14px; height: 14px; margin-left: -7px; box-shadow: 0 0 0 2px var(--pine) }

@media (prefers-reduced-motion: no-preference) {
  .band, .dot { transition: left 0.5s, width 0.5s }
}

@media (max-width: 60rem) {
  .race { grid-template-columns: minmax(0, 1fr); padding: 1rem }
  h1 { font-size: 1.5rem }
  .teams { column-gap: 0.5rem; font-size: 0.85rem }
}
