.rulings { gap: 0.5rem }
.rulings h2 { font-size: 1.3rem }
ul { max-width: none; margin: 0; padding: 0; list-style: none }

li {
  display: grid;
  grid-template-columns: minmax(0, 1fr) auto auto;
  gap: 0.4rem 0.75rem;
  align-items: center;
  margin: 0;
  padding-block: 0.6rem;
  border-top: 1px solid var(--rule);
}

li:last-child { padding-bottom: 0 }
.terms { display: grid }
.fold { justify-self: start; font-variant-numeric: tabular-nums }
.fold:disabled { opacity: 1 }
.fold:disabled svg { visibility: hidden }

.days {
  display: grid;
  grid-column: 1 / -1;
  grid-template-columns: repeat(auto-fill, minmax(min(18rem, 100%), 1fr));
  gap: 0.25rem;
  max-height: 22rem;
  padding: 2px;
  overflow-y: auto;
}

@media (max-width: 40rem) {
  li { grid-template-columns: minmax(0, 1fr) auto }
  .terms { grid-column: 1 / -1 }
}
