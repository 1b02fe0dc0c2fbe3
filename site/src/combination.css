.combination { display: grid; grid-template-columns: repeat(auto-fit, minmax(min(21rem, 100%), 1fr)); gap: 1rem 3rem; align-items: start }
.combination { border-color: var(--primary); box-shadow: 0 0 0 1px var(--primary) }
.combination > *, .outcome > *, .explains { margin: 0 }
.parts li { --tile-size: 1.9rem; align-items: center; overflow-wrap: anywhere }
.outcome { display: grid; gap: .6rem }
.explains { font-weight: 600 }
.share { font: 600 1.6rem var(--font-heading); color: var(--primary-text) }
.outside { padding-inline-start: 1.25rem }
.outside li { margin: 0 }
.stopped-early { max-width: none }
