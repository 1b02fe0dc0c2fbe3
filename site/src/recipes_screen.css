input[type=search] { width: 100%; max-width: 20rem }
.recipes { display: grid; grid-template-columns: repeat(auto-fill, minmax(18rem, 1fr)); gap: 1rem }
article { align-content: start }
article > *, dt, dd { margin: 0 }
dl { display: block }
dl > div { display: flex; justify-content: space-between; align-items: baseline; gap: 1rem; padding-block: .35rem; border-top: 1px solid var(--border) }
