/* It's under the Spin panel, where the rig never goes in a large window. */
.throws { grid-area: 2 / 1; display: flex; gap: 4px; height: 76px; font-size: 12px }

button, #next-throw {
  display: flex;
  align-items: center;
  place-content: center;
  margin: 0;
  padding: 0;
  border: 1px solid var(--edge);
  border-radius: 14px;
  background: var(--glass);
  font-size: inherit;
  line-height: 1.15;
}

/* Even a disabled button keeps a press from the sky, where it would work the net. */
button {
  --tone: var(--ember);
  flex: 1;
  flex-direction: column;
  gap: 2px;
  white-space: nowrap;
  border-color: var(--tone);
  pointer-events: auto;
  touch-action: none;
  transition: none; /* They are disabled at every cinch, and a fade would slow those frames. */
  -webkit-tap-highlight-color: transparent;
}

button.slower { --tone: var(--ice) }
button:disabled { --tone: var(--dim); border-color: var(--edge); color: var(--dim); opacity: 1 }
button:enabled:hover { background: #18244a }
button span { display: flex; align-items: center; gap: 2px; font-weight: 600 }
button b { color: var(--tone); font-size: 2.1em }

#next-throw { --portrait: 30px; flex: none; flex-wrap: wrap; gap: 0 2px; width: 68px; color: var(--dim); text-align: center }
#next-throw span { display: flex }
#throws-left { max-width: 5em }
#next-value { color: var(--gold) }

/* Elsewhere it's just above the strip, where the round sweep leaves corners free. It's kept small,
   since a phone's tags need the sky. The 74px clears `strip_top` in picture/strip.stet by 4px, and
   the 540px is `short_window` in layout.stet. */
@media (width < 900px), (height < 540px), (orientation: portrait) {
  .throws { position: fixed; bottom: 74px; left: 8px; gap: 2px; height: 46px; font-size: 11px }
  button { flex: none }
  button, #next-throw { width: 50px; border-radius: 10px }
  button :global(svg) { display: none }
  button b { font-size: 1.7em }
  #next-throw { --portrait: 18px; line-height: 1.05 }
}

/* There's a button for each thumb, and what's between them is kept low. */
@media (orientation: portrait) {
  .throws { inset-inline: max(8px, 50vw - 200px); justify-content: space-between }
  #next-throw { flex-wrap: nowrap; align-self: end; gap: 6px; width: 150px; height: 20px; font-size: 12px }
  #throws-left { max-width: none }
}
