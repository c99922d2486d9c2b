article:focus { outline: none }
header { display: flex; align-items: center; gap: 0.7rem }
.who { display: grid; flex: 1; min-width: 0; line-height: 1.3 }
.who small { color: var(--muted-foreground) }

.account { display: flex; flex-wrap: wrap; align-items: start; gap: 0.75rem 2.5rem }
.account > div { flex: 1 1 22rem }
.explanation { margin-top: 0.25rem; font-size: 1rem }
.note { margin-top: 0.25rem; color: var(--muted-foreground); font-style: italic }

.figures { display: flex; gap: 1.75rem; margin: 0 }
.figures > div { display: block }
.figures dd { margin: 0; font: 700 1.7rem/1.2 var(--font-heading); font-variant-numeric: lining-nums }
.figures > :last-child dd { color: var(--primary-text) }
