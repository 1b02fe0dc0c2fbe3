/* A long list scrolls by itself, so that the reason and the buttons stay in view. */
.ticks { display: grid; gap: .5rem; max-height: 40dvh; overflow-y: auto; padding: .25rem }
.ticks label { display: flex; align-items: center; gap: .6rem; margin: 0 }
.ticks span { flex: 1; overflow-wrap: anywhere }
.ticks small { margin: 0; white-space: nowrap }
