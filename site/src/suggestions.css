.suggestions { display: grid; grid-template-columns: repeat(auto-fill, minmax(min(21rem, 100%), 1fr)); gap: 1rem }
article { display: flex; flex-direction: column; gap: 1rem }
article.best { border-color: var(--primary); box-shadow: 0 0 0 1px var(--primary) }
article > * { margin: 0 }
article > footer { margin-top: auto }
.share { font: 600 1.6rem var(--font-heading) }
.best .share { color: var(--primary-text) }

article ul { display: grid; gap: .6rem; padding: 0; list-style: none }
article li { display: flex; flex-wrap: wrap; justify-content: space-between; align-items: baseline; gap: .15rem .75rem; margin: 0 }
.stepper { --gap: .6rem }
.choices { --gap: .5rem }
.ruled-out { --tile-size: 1.5rem }
