form { display: grid; max-width: 10rem; margin-inline-start: auto; justify-items: end; gap: .25rem; white-space: normal }
input { width: 7.5rem; text-align: end; font-variant-numeric: tabular-nums }
