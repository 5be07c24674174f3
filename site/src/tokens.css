.portrait { flex: none; width: var(--portrait, 28px); height: var(--portrait, 28px) }
