.history { list-style: none; padding: 0 }
.history li { position: relative; margin: 0 0 0 .3rem; padding: 0 0 1rem 1.25rem; border-inline-start: 2px solid var(--border) }
.history li:last-child { border-color: transparent }
.history li::before { content: ""; position: absolute; top: .3rem; inset-inline-start: -7px; width: 12px; height: 12px; border-radius: 50%; background: var(--primary) }
.history blockquote { margin: .35rem 0 0; padding: 0; font-style: italic; white-space: pre-wrap; overflow-wrap: anywhere }
.history p { margin: 0 }
.history small { display: block; margin: 0 }
