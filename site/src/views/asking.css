.answer {
  display: grid;
  grid-template-columns: minmax(0, 1fr) auto;
  gap: 0.4rem;
  align-content: center;
  align-items: end;
}

.answer > * { align-self: end; margin: 0 }
.answer small { grid-column: 1 / -1 }
