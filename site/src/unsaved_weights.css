.left-out { align-items: center }
.left-out > div { flex: 1 }
.left-out p { margin: 0 }
.other-drafts:empty { display: none }
