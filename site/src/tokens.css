.portrait { flex: none; width: var(--portrait, 28px); height: var(--portrait, 28px) }

.stars { display: inline-flex; color: #5b6885 }
.earned { color: var(--gold); fill: currentColor }
