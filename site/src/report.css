h2, p { margin: 0 }

/* The list gets whatever height the rest leaves. */
.report { display: flex; flex-direction: column; gap: 0; max-height: calc(100dvh - 20px) }
.report > * { flex: none }

.outcome { display: grid; justify-items: center; gap: 6px; margin: 0; text-align: center }
.outcome h2 { font-size: 24px }
.outcome :global(.stars svg) { width: 34px; height: 34px }

#pay { color: var(--gold); font-size: 46px; font-weight: 800; line-height: 1.1 }
#pay.lost { color: var(--ember) }
#reason, #throws-used { color: var(--dim); text-wrap: balance }

.manifest { --portrait: 24px; flex: 0 1 auto; min-height: 0; margin-block: 14px 8px }
.piece { display: flex; align-items: center; gap: 8px; line-height: 1.05; white-space: normal }
#totals { font-weight: 600; text-align: end }

/* A touch screen's rows would be taller, but these aren't for pressing. Two lines fit in one. */
.manifest :global(td) { height: 36px; padding: 0 }
.manifest :global(th) { height: 32px; padding: 0 }

/* A phone on its side has room for the list and the buttons only if the rest is squeezed. The
   540px is `short_window` in layout.stet. */
@media (height < 540px) {
  .report { padding-block: 12px }
  .choices { margin-top: 8px }
  #reason, #throws-used { font-size: 14px }
  .outcome { display: flex; flex-wrap: wrap; align-items: center; justify-content: center; gap: 4px 10px }
  .outcome h2, #pay { font-size: 18px }
  .outcome :global(.stars svg) { width: 18px; height: 18px }
  .manifest { margin-block: 4px }
}
