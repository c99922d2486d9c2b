fieldset { min-width: 0 }

.calendar {
  display: grid;
  grid-template-columns: repeat(7, minmax(0, 1fr));
  gap: 3px;
}

.calendar label {
  display: flex;
  flex-direction: column;
  align-items: center;
  justify-content: space-between;
  gap: 0;
  min-height: 0;
  margin: 0;
  padding: 0.25rem 0 0.4rem;
  border: 1px solid var(--rule);
  border-radius: 0.5rem;
  font-size: 0.8rem;
  line-height: 1.3;
  text-align: center;
  cursor: pointer;
}

.calendar label:has(:checked) { border-color: var(--primary-text); background: var(--day-off) }
.calendar small { font-size: 0.7rem }
.calendar input { margin: 0.2rem 0 0 }

@media (max-width: 40rem) {
  .calendar { gap: 2px }
  .calendar label { font-size: 0.66rem }
}
