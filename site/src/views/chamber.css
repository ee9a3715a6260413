.legend { display: flex; flex-wrap: wrap; justify-content: center; gap: 0.4rem; padding: 0; list-style: none }

.legend li {
  display: flex;
  gap: 0.4em;
  max-width: 100%;
  margin: 0;
  padding: 0.2rem 0.65rem;
  border: 1px solid var(--border);
  border-radius: 1rem;
}

.legend b { padding-left: 0.45em; border-left: 1px solid var(--border); white-space: nowrap }
.balance { color: var(--muted-foreground); font-size: 0.85rem; text-align: center }

@media print {
  .legend { display: block; text-align: center }
  .legend li { display: inline-flex; margin: 0.2rem; text-align: start }
}
