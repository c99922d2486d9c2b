@import "stet/look";

@palette { color: #1c6b57; gray: warm }

:root {
  --font-heading: "Iowan Old Style", "Palatino Linotype", Charter, Georgia, "Liberation Serif", serif;
  --paper: light-dark(#f6f2e9, #151715);
  --sheet: light-dark(#fffdf9, #1e211f);
  --rule: light-dark(#e3dccd, #363a36);
  --pine: #163d34;
  --watch: light-dark(#1f8a70, #4cc0a2);
  --phone: light-dark(#5468c9, #8e9ef0);
  --hand: light-dark(#cb6a2e, #ec9a62);
  --doubt: light-dark(#e0a526, #e6b54a);
  --upset: light-dark(#a4480f, var(--hand));
  --day-off: repeating-linear-gradient(135deg, var(--rule) 0 1px, transparent 1px 5px);
}

body { background: var(--paper) }

.page { max-width: 84rem; margin-inline: auto; padding: 0 1.5rem 3rem; overflow-wrap: break-word }
.screen { display: grid; grid-template-columns: minmax(0, 1fr); gap: 1.25rem }

.masthead {
  display: flex;
  flex-wrap: wrap;
  align-items: center;
  gap: 0.5rem 2rem;
  padding-block: 0.8rem;
}

.masthead .title {
  display: flex;
  align-items: center;
  gap: 0.5rem;
  font: 700 1.3rem var(--font-heading);
}

.masthead .title svg { color: var(--primary-text) }
.masthead .tools { display: flex; flex-wrap: wrap; gap: 0.35rem; margin-inline-start: auto }

.sheet {
  display: grid;
  grid-template-columns: minmax(0, 1fr);
  gap: 1rem;
  padding: 1.25rem 1.5rem;
  border: 1px solid var(--rule);
  border-radius: 1rem;
  background: var(--sheet);
}

.sheet h2, dialog h2 { margin: 0; font: 700 1.7rem/1.2 var(--font-heading) }
.sheet h2:focus { outline: none }

.caption {
  color: var(--muted-foreground);
  font: 600 0.7rem/1.6 var(--font-sans);
  letter-spacing: 0.06em;
  text-transform: uppercase;
}

.sample { max-width: none; margin-bottom: -0.6rem; color: var(--muted-foreground) }
.blank { justify-items: center; padding-block: 5rem; text-align: center }
.blank > svg { width: 3rem; height: 3rem; color: var(--primary-text) }

dialog.roomy { width: min(40rem, 100vw - 1.5rem); max-width: none }
dialog.roomy form { max-width: none }

.pair {
  display: grid;
  grid-template-columns: repeat(auto-fit, minmax(min(14rem, 100%), 1fr));
  gap: 0.75rem 1rem;
}

@media (max-width: 60rem) {
  .page { padding-inline: 0.75rem }
  .sheet { padding: 1rem }
}

/* On a phone the tools are icons beside the title, and screen readers still get their words. */
@media (max-width: 40rem) {
  .masthead { column-gap: 0.25rem }
  .masthead .title { font-size: 1.1rem }
  .masthead [role="tablist"] { order: 1; width: 100% }
  .masthead .tools { gap: 0 }
  .masthead .tools span { position: absolute; width: 1px; overflow: hidden; clip-path: inset(50%) }
}
