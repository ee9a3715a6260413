.moves { display: flex; flex-wrap: wrap; gap: 0.15rem 1rem; padding: 0; list-style: none }
li { margin: 0 }
