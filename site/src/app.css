.page { max-width: 96rem; margin: 0 auto; padding: 0 clamp(1rem, 2.5vw, 2.5rem) 4rem }

.masthead {
  display: flex;
  flex-wrap: wrap;
  align-items: end;
  justify-content: space-between;
  gap: 0.75rem 2rem;
  padding: 1.5rem 0 1.25rem;
}

h1 { color: var(--primary-text); font-size: clamp(1.6rem, 3vw, 2.3rem); font-weight: 700; letter-spacing: -0.035em }

.lost { margin: 0 0 1.25rem }

main, .results { display: grid; grid-template-columns: minmax(0, 1fr); align-content: start; gap: 2rem 2.5rem }
.results { container-type: inline-size }
.empty { min-height: 20rem; align-content: center; border: 1px dashed var(--border); font-size: 1rem }

@media screen and (min-width: 64rem) {
  main { grid-template-columns: 22.5rem minmax(0, 1fr) }

  /* The padding leaves room for focus rings, which a box that scrolls would cut off. */
  .inputs { position: sticky; top: 1rem; align-self: start; max-height: calc(100dvh - 2rem); margin: 0 -4px; padding: 0 4px; overflow-y: auto }
}

.side-by-side { display: grid; grid-template-columns: minmax(0, 1fr); gap: 2rem 2.5rem }

@container (min-width: 45rem) {
  .side-by-side { grid-template-columns: minmax(0, 1.15fr) minmax(25rem, 1fr) }
}

.signatures { display: none }

@media print {
  main, .results { display: block }
  .results > :global(* + *) { margin-top: 2rem }
  .page { padding: 0 }
  .inputs { display: none }
  .masthead { padding-top: 0 }
  .side-by-side { grid-template-columns: minmax(0, 1fr) minmax(26rem, 1fr); gap: 1.5rem }
  .signatures { display: flex; gap: 2rem; padding-top: 2.5rem; break-inside: avoid }
  .signatures span { flex: 1; border-top: 1px solid; font-size: 0.8rem }
}
