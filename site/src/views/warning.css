.too-fine {
  display: flex;
  flex-wrap: wrap;
  align-items: center;
  gap: 0.5rem 1rem;
  padding: 0.75rem 1rem;
  border: 2px dashed var(--primary-text);
  border-radius: var(--radius);
  background: var(--card);
}

.too-fine p { flex: 1 1 18rem; }
.too-fine button { max-width: 100%; height: auto; padding-block: 0.4rem; white-space: normal; }
