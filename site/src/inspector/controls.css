.title { flex: 1; min-width: 0; font-weight: 700 }
.input, .input input { width: 100%; min-width: 0; font-variant-numeric: tabular-nums }
.side-by-side { display: grid; grid-auto-columns: minmax(0, 1fr); grid-auto-flow: column; align-items: end; gap: 8px }
/* Three fields in a row still have room for 60000. */
.input input { padding-inline-end: 0 }
