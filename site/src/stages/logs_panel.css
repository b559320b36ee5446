.log-pair {
  display: grid;
  grid-template-columns: repeat(auto-fit, minmax(min(22rem, 100%), 1fr));
  align-items: start;
  gap: 2rem;
}

.log-box {
  display: grid;
  grid-template-columns: minmax(0, 1fr);
  gap: 0.75rem;
}

header {
  display: flex;
  flex-wrap: wrap;
  align-items: center;
  gap: 0.5rem;
}

hgroup { flex: 1 1 14rem }

textarea {
  field-sizing: fixed;
  height: 15rem;
  background: var(--well);
  font: 0.8125rem/1.5 ui-monospace, monospace;
  white-space: pre;
}

.summary { margin: 0; font-weight: 600 }

.microphones { margin: 0; padding-inline-start: 1.25rem; overflow-wrap: anywhere }
.microphones li { margin: 0 }

.log-settings {
  display: grid;
  grid-template-columns: repeat(2, minmax(0, 11rem));
  gap: 1rem;
}
