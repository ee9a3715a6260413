.fold {
  display: flex;
  align-items: center;
  justify-self: start;
  gap: 0.2rem;
  min-height: 1.5rem;
  margin: -0.25rem 0 0 2.85rem;
  color: var(--muted-foreground);
  font-size: 0.8rem;
  cursor: pointer;
}

.fold:hover, .fold[aria-expanded="true"] { color: var(--foreground) }

.candidates { display: grid; gap: 0.3rem; margin: 0 0 0.6rem 0.3rem; padding-left: 0.4rem; border-left: 2px solid var(--border); outline: none }
.candidate { display: grid; grid-template-columns: 1.75rem minmax(0, 1fr) 5.9rem 1.6rem; align-items: center; gap: 0.3rem }
.candidate input { width: 100%; min-width: 0; padding-inline: 0.5rem }
.candidate button { width: 1.6rem; min-width: 0; color: var(--muted-foreground) }
.figure { text-align: right }
.row-number { color: var(--muted-foreground); font-size: 0.8rem; text-align: center }
.additional span { grid-column: 2; padding-left: 0.5rem }
.additional input { grid-column: 3 }
.actions { --gap: 0.3rem; margin-left: 2.05rem }

@media (pointer: coarse) {
  .fold { min-height: 2.25rem }
}
