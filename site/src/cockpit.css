/* Presses fall through to the sky, except on the buttons. */
.cockpit {
  position: absolute;
  inset: 16px;
  display: grid;
  grid-template-columns: min(250px, 24vw) 1fr min(250px, 24vw);
  grid-template-rows: auto 1fr;
  align-items: start;
  gap: 8px;
  font-size: 14px;
  pointer-events: none;
  user-select: none;
  -webkit-user-select: none;
}

button:enabled { pointer-events: auto }
button:disabled { background: var(--edge); color: var(--dim) }

.panel {
  display: grid;
  grid-template-columns: 100%;
  gap: 12px;
  padding: 14px 16px;
  border: 1px solid var(--edge);
  border-radius: 16px;
  background: var(--glass);
}

header { display: flex; align-items: start; justify-content: space-between; gap: 4px }

/* A touch screen's buttons are wider, and give way where a small phone's panel is too narrow. */
.switches { display: flex; min-width: 0; margin: -4px -6px 0 0 }
.switches button { flex-shrink: 1; min-width: 0 }

h2 { color: var(--dim); font-size: 0.9em; font-weight: 500; line-height: 1.5 }
.figure { font-size: 2.1em; font-weight: 700; line-height: 1.1 }
.load header { position: relative }
#value { color: var(--gold) }
#mass { position: absolute; right: 0; font-weight: 600 }

/* The list of pieces grows downward. */
#load-place { grid-area: 1 / 3 / 3; align-self: stretch }

#status-place {
  display: grid;
  place-items: start center;
  justify-self: center;
  font-size: 1.2em;
  font-weight: 600;
  text-align: center;
}

#status-place::before { content: attr(data-longest); visibility: hidden }
#status-place::before, #advice { grid-area: 1 / 1; padding: 2px 0.7em }
#advice { border-radius: 14px; background: var(--glass) }

.urgent { color: var(--ember) }

ol, ul { margin: 0; padding: 0; list-style: none }
li { display: flex; align-items: center; gap: 8px }

.goals { display: flex; justify-content: space-between; color: var(--dim); font-size: 0.9em }
.goals li { gap: 3px }
.met { color: var(--gold) }
.met :global(svg) { fill: currentColor }
.too-fast { color: var(--ember) }

#pieces { display: grid; gap: 2px; font-size: 12px }
#pieces small { margin-left: auto; color: var(--dim); font-size: inherit; white-space: nowrap }

/* A small screen leaves the list of pieces to the ship's report. Here and below, 540px is
   `short_window` in layout.stet. */
@media (width < 900px), (height < 540px) {
  .cockpit { inset: 8px; font-size: 12px }
  .panel { gap: 6px; padding: 8px 10px }
  .panel :global(.dial) { width: min(100%, 150px); justify-self: center }
  .goals li { flex-direction: column }
  button { padding-inline: 6px; font-size: 13px }
  #pieces { display: none }
  #load-place { align-self: start }
}

/* A short screen needs all of its height for the rig. */
@media (height < 540px) and (orientation: landscape) {
  #spin-panel { grid-row: 1 / 3 }
  #load-place { grid-row: 1 }
  #status-place { grid-area: 2 / 3; font-size: clamp(1em, 2vw, 1.2em) }
}

@media (orientation: portrait) {
  .cockpit { grid-template-columns: repeat(2, minmax(0, 250px)); justify-content: space-between }
  .panel { align-content: space-between; min-height: 176px }
  #load-place { grid-area: 1 / 2; align-self: start }
  #status-place { grid-area: 2 / 1 / 3 / 3 }
  #pieces { display: none }
}
