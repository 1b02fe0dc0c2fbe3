.left-out { align-items: center }
.left-out > div { flex: 1 }
.left-out p { margin: 0 }
.stet-list:empty { display: none }

/* Stet's list would repeat the notices. It's only hidden, since without it Stet quotes the text itself. */
.left-out ~ .stet-list { display: none }
