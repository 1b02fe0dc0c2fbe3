/* Without a least width, a table that's short of room squeezes a weight until it can't be read. */
form { display: grid; min-width: 7.5rem; max-width: 13rem; margin-inline-start: auto; justify-items: end; gap: .25rem; white-space: normal }
input { width: 7.5rem; text-align: end; font-variant-numeric: tabular-nums }

/* A clash with a colleague's weight is explained at the field, and a cell has no room to say it twice. */
form:has([aria-invalid=true]) :global(.form-error) { display: none }

/* The button would move the rows and catch the Tab key at every save, and can't mend a typing mistake. */
form:is([aria-busy], :has(input:focus), :has([aria-invalid=true])) .save { display: none }
