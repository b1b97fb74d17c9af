.edits {
  display: grid;
  grid-template-columns: repeat(auto-fit, minmax(min(19rem, 100%), 1fr));
  gap: 1rem 2rem;
  margin-top: 1rem;
  padding-top: 0.9rem;
  border-top: 1px solid var(--border);
  font-size: 0.875rem;
}
.edits > * { display: grid; align-content: start; gap: 0.5rem; margin: 0; }
h3 { font-size: 0.9375rem; }

.fields { display: grid; grid-auto-flow: column; grid-auto-columns: minmax(0, 1fr); gap: 0.5rem; }
.row { --gap: 0.5rem; }
label { margin: 0; }
input { min-width: 0; }

ul { max-height: 6.5rem; margin: 0; padding: 0; overflow-y: auto; list-style: none; }
li { display: flex; align-items: center; justify-content: space-between; gap: 0.5rem; margin: 0; padding: 0.15rem 0.25rem 0.15rem 0; }
