header { display: flex; flex-wrap: wrap; align-items: center; gap: 0.7rem }
.who { display: grid; flex: 1 1 14rem; min-width: 0; line-height: 1.3 }
.who small { color: var(--muted-foreground) }

.account { margin-top: -0.4rem }
.account > * { max-width: 52rem; margin: 0 }
.account :is(.explanation, .caveat, .upset) { margin-top: 0.25rem; font-size: 1rem }
.account .upset { color: var(--upset); font-weight: 700 }
.account .note { margin-top: 0.25rem; color: var(--muted-foreground); font-style: italic }

.figures { display: flex; gap: 1.75rem; margin: 0 }
.figures > div { display: block }

.figures dd {
  margin: 0;
  font: 700 1.7rem/1.2 var(--font-heading);
  font-variant-numeric: lining-nums;
}

.figures > :last-child dd { color: var(--primary-text) }
