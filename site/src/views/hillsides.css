.hillsides { width: min(48rem, 100vw - 1rem); max-width: none }
header { display: flex; flex-flow: row wrap; align-items: center; gap: 0.4rem }
h2 { margin-inline-end: auto }
.cards { display: grid; grid-template-columns: repeat(auto-fill, minmax(clamp(7rem, 45%, 13rem), 1fr)); gap: 0.4rem }

.hillside {
  display: flex;
  flex-direction: column;
  align-items: stretch;
  justify-content: start;
  gap: 0.2rem;
  height: auto;
  padding: 0.4rem;
  border-radius: 12px;
  text-align: start;
  white-space: normal;
}

.hillside:hover { background: var(--accent) }
.wins { display: flex; flex-wrap: wrap; gap: 0.25rem }
strong { overflow-wrap: anywhere; white-space: pre-wrap }
.own { display: grid; grid-template: 1fr auto / minmax(0, 1fr) }
.own .row { --gap: 0; justify-content: space-between }

/* On a phone, Close keeps its corner. */
@media (max-width: 30rem) {
  h2 { flex-basis: 0 }
  header .primary { order: 1; flex-basis: 100% }
}
