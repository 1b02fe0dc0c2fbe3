@import "stet/look";

/* Cobalt on bisque. */
@palette { color: #27508f; gray: warm }

:root {
  --font-heading: "Iowan Old Style", "Palatino Linotype", Palatino, Georgia, serif;
  --clay: light-dark(#e2b48f, #8a5a38);
  --bisque: light-dark(#f6efe4, #26211b);
}

.shell > header { background: var(--bisque) }
.brand, .wordmark { font-family: var(--font-heading) }

.doorway { max-width: 28rem; padding-top: 10vh }
.welcome { display: grid; justify-items: center; text-align: center }
.welcome svg { width: 4.5rem; height: 4.5rem; padding: 1rem; border-radius: 50%; background: var(--bisque); color: var(--primary-text) }
.welcome .wordmark { font-size: 2rem; font-weight: 600; color: var(--foreground) }

.sign-in { width: 100%; max-width: 24rem; margin-inline: auto }
.signed-out { visibility: hidden }
.sign-in-again { width: 26rem; border: 0; background: none; box-shadow: none }
.sign-in-again[open] { display: grid; gap: 1rem }
.sign-in-again > .row { order: -1 }
.sign-in-again::backdrop { background: var(--background) }
.refusal { justify-items: center; align-items: center; padding: 15vh 1rem; text-align: center }

.short-form { max-width: 28rem }
.short-table { max-width: 40rem }
dialog form > p { margin: 0 }
footer > .apart { margin-inline-end: auto }

.tile {
  display: block; flex: none; width: var(--tile-size, 2.5rem); aspect-ratio: 4 / 5; border-radius: .4rem .4rem .2rem .2rem;
  background-image:
    radial-gradient(130% 82% at 42% 0, transparent 98%, #d8bf9c),
    linear-gradient(125deg, #fff6, transparent 40%, #0002);
  box-shadow: inset 0 0 0 1px #0002;
}
.badge.changed { width: fit-content; margin: 0 }
.glaze { display: flex; align-items: center; gap: .85rem }
.glaze > hgroup { flex: 1; min-width: 0; overflow-wrap: anywhere }

.banner { display: flex; max-width: none; flex-flow: row wrap; align-items: center; gap: .75rem; background: var(--bisque) }
.banner > * { margin: 0 }
.banner > :first-child { flex: 1 1 16rem; max-width: none; --gap: .5rem }
.banner > :is(button, .button):not(.primary, .ghost) { background: var(--card); box-shadow: inset 0 0 0 1px var(--border) }
.stats + .banner { margin-top: 1.5rem }
@media print { .banner { display: none } }
.banner select { width: auto }
.banner progress { max-width: 24rem }

/* Missing powder is bare clay, and what a batch explains is glazed. */
.bar { width: 100%; height: .45rem; border-radius: 1rem; overflow: hidden; background: var(--clay); print-color-adjust: exact }
.bar > div { height: 100%; background: var(--primary-text) }

.list > li { column-gap: .75rem }
main > .alert { max-width: none; overflow-wrap: anywhere }
.forgotten li { --tile-size: 1.9rem; align-items: center }

/* This keeps toasts clear of the nav, which is at the bottom on a phone. */
.toasts { --toasts-inset: auto 1rem 4.5rem auto }
