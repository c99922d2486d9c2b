.drop {
  display: flex;
  flex-flow: row wrap;
  align-items: center;
  justify-content: center;
  gap: 0.75rem;
  padding: 1.1rem;
  border: 1.5px dashed var(--input);
  border-radius: 0.7rem;
}

.drop.dropping { border-color: var(--primary-text) }

textarea {
  min-height: 6rem;
  max-height: 11rem;
  font: 0.8rem/1.5 ui-monospace, monospace;
  white-space: pre;
}

.preview {
  max-height: 9rem;
  margin: 0;
  padding: 0.7rem 0.9rem;
  overflow-y: auto;
  border-radius: 0.7rem;
  background: var(--paper);
  list-style: none;
}
