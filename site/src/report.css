h2, p { margin: 0 }

.outcome { display: grid; justify-items: center; gap: 6px; text-align: center }
.outcome h2 { font-size: 24px }
.outcome :global(.stars svg) { width: 34px; height: 34px }

#pay { color: var(--gold); font-size: 46px; font-weight: 800; line-height: 1.1 }
#pay.lost { color: var(--ember) }
#reason { color: var(--dim); text-wrap: balance }

.manifest { --portrait: 24px; max-height: max(28dvh, 130px); margin-block: 14px 8px }
.piece { display: flex; align-items: center; gap: 8px }
#totals { font-weight: 600; text-align: end }

.manifest :global(td) { padding-inline: 0 }
