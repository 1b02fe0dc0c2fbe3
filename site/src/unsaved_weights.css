.left-out { align-items: center }
.left-out > div { flex: 1 }
.left-out p { margin: 0 }
.other-drafts:empty { display: none }

/* Stet's list would repeat the notices. It's only hidden, since without it Stet quotes the text itself. */
.left-out ~ .other-drafts { display: none }
