.verdicts {
  display: grid;
  gap: 0.75rem;
  margin-block: -0.25rem -0.75rem;
  padding-block: 0.75rem;
  background: var(--sheet);
}

.reopened { margin: 0; color: var(--muted-foreground) }

.choices {
  display: grid;
  grid-template-columns: repeat(auto-fit, minmax(11rem, 1fr));
  gap: 0.75rem;
}

.choice {
  position: relative;
  display: grid;
  align-content: start;
  justify-content: start;
  gap: 0.1rem;
  padding: 0.7rem 0.9rem;
  border: 1px solid var(--input);
  border-radius: 0.7rem;
  text-align: start;
}

.choice:hover {
  border-color: var(--primary-text);
  background: color-mix(in srgb, var(--watch) 14%, var(--sheet));
}

.choice strong { font-size: 1rem }
.choice small { color: var(--muted-foreground) }
.choice .upset { color: var(--upset); font-weight: 700 }

.advised {
  border-color: var(--primary-text);
  background: color-mix(in srgb, var(--watch) 7%, var(--sheet));
  box-shadow: 0 0 0 1px var(--primary-text);
}

.choice em {
  position: absolute;
  inset: -0.6rem 0.75rem auto auto;
  padding: 0.05rem 0.55rem;
  border-radius: 1rem;
  background: var(--primary);
  color: var(--primary-foreground);
  font: 600 0.7rem/1.5 var(--font-sans);
}

.outcome {
  display: flex;
  flex-wrap: wrap;
  align-items: center;
  gap: 0.6rem;
  padding: 0.7rem 0.9rem;
  border-radius: 0.7rem;
  background: color-mix(in srgb, var(--watch) 13%, var(--sheet));
}

.outcome p { flex: 1 1 15rem; max-width: none; margin: 0; font-weight: 600 }

/* Where there's room, the choices stay in view beside the evidence. */
@media (min-width: 60rem) and (min-height: 52rem) {
  .verdicts { position: sticky; bottom: 0; z-index: 2 }
}
