/* Resume takes the focus, so the screen would open scrolled down to it if it were out of view. */
.pause { padding-bottom: 0 }
.choices { position: sticky; bottom: 0; margin-top: 4px; padding-block: 12px 22px; background: var(--background) }
