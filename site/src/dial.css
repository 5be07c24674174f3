.dial {
  --tone: var(--mint);
  display: grid;
  text-align: center;
  container-type: inline-size;
}

.dial.over { --tone: var(--ember) }

svg { grid-area: 1 / 1; width: 100% }

.track, .safe { fill: none; stroke-width: 10 }
.track { stroke: #ff8a5c45 }
.safe { stroke: var(--mint) }
.needle { fill: var(--ink); stroke: var(--night); stroke-width: 2 }
.next { stroke: var(--gold); stroke-width: 3; stroke-linecap: round }

@media (prefers-reduced-motion: no-preference) {
  .needle { transition: rotate 0.5s cubic-bezier(0.3, 1.5, 0.5, 1) }
}

#spin { grid-area: 1 / 1; align-self: end; color: var(--dim); font-size: 7cqw; line-height: 1.1 }
#spin b { display: block; color: var(--tone); font-size: 19cqw }
#limit { margin-top: 6px; color: var(--tone); font-size: 0.9em }
