.colors { display: flex; flex-flow: row wrap; gap: .4rem; --tile-size: 1.6rem }
.colors label { position: relative; display: flex; padding: 0; border-radius: .3rem }
.colors input { position: absolute; inset: 0; width: 100%; height: 100%; margin: 0; opacity: 0; cursor: pointer }
.colors label:has(:checked) { outline: 2px solid var(--primary); outline-offset: 2px }
.colors label:has(:focus-visible) { outline-width: 4px }

.ingredients { display: grid; gap: .5rem }
.ingredient { display: grid; grid-template-columns: 1fr 9rem auto; align-items: center; gap: .5rem }
.ingredient input { text-align: end }
.ingredient :global(.field-error) { grid-column: 1 / -1; order: 1 }
.picker { display: contents }
