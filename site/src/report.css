h2, p { margin: 0 }

.outcome { display: grid; justify-items: center; gap: 6px; text-align: center }
.outcome h2 { font-size: 24px }
.outcome :global(.stars svg) { width: 34px; height: 34px }

#pay { color: var(--gold); font-size: 46px; font-weight: 800; line-height: 1.1 }
#pay.lost { color: var(--ember) }
#reason { color: var(--dim); text-wrap: balance }

.manifest { --portrait: 24px; max-height: max(28dvh, 130px); margin-block: 14px 8px }
.piece { display: flex; align-items: center; gap: 8px }
#totals { font-weight: 600; text-align: end }

.manifest :global(td), .manifest :global(th) { padding-inline: 0 }

/* A phone on its side has room for the buttons only if the rest is squeezed. */
@media (height < 540px) {
  .outcome { display: flex; flex-wrap: wrap; align-items: center; justify-content: center; gap: 4px 10px }
  .outcome h2, #pay { font-size: 18px }
  .outcome :global(.stars svg) { width: 18px; height: 18px }
  .manifest { max-height: 28dvh; margin-block: 4px }
}
