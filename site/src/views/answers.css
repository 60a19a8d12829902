form { display: grid; gap: 0.9rem; max-width: none; }

.choices { display: grid; grid-template-columns: repeat(auto-fill, minmax(min(10.5rem, 45%), 1fr)); gap: 0.5rem; }

.choices label {
  display: flex;
  align-items: center;
  gap: 0.6rem;
  padding: 0.55rem 0.7rem;
  border: 1px solid var(--border);
  border-radius: var(--radius);
  line-height: 1.25;
  cursor: pointer;
}

.choices label:has(:checked) { border-color: var(--primary); background: var(--paper); }
.choices small { display: block; }

.capacity input { width: 7rem; }
