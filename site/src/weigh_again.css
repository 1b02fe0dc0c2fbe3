.remaining { display: block }
.weigh-again { --gap: .5rem }

/* Only a small phone has no room for the button beside the badge. */
@media (min-width: 24rem) { .weigh-again { flex-wrap: nowrap } }
