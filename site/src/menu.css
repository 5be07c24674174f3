/* Its width, less its right padding, is about `menu_width` in layout.stet. */
.welcome {
  position: absolute;
  inset: 0 auto 0 0;
  display: grid;
  align-content: safe center;
  gap: 20px;
  width: min(100%, 560px);
  padding: 28px 64px 28px 48px;
  overflow-y: auto;
  background: linear-gradient(to right, #070b18ee, #070b18dc 80%, #070b1800);
}

h1 { max-width: 7.4em; font-size: clamp(38px, 10vw, 58px); font-weight: 800; line-height: 1.04; letter-spacing: -0.03em }
h1 span { display: inline-block; color: var(--gold); rotate: -5deg; transform-origin: 15% 100% }
h1 + p { font-size: 17px }
h1, p { margin: 0 }

/* Launch takes the focus, so the menu would open scrolled down to it if it were out of view. */
.primary { position: sticky; bottom: 0; min-height: 50px; font-size: 17px; font-weight: 700 }

ol, ul { display: grid; gap: 10px; margin: 0; padding: 0; list-style: none }

.lessons { --portrait: 38px; color: var(--dim); font-size: 15px; line-height: 1.35 }
.lessons li { display: flex; align-items: center; gap: 14px }
.lessons b { color: var(--ink); white-space: nowrap }
.lessons .faster { color: var(--ember) }
.lessons .slower { color: var(--ice) }

.orbits { grid-template-columns: 1fr 1fr; gap: 8px }

.orbits button {
  display: grid;
  grid-template-columns: 1fr auto;
  align-items: center;
  gap: 2px;
  width: 100%;
  height: 100%;
  padding: 10px 12px;
  border: 1px solid var(--edge);
  border-radius: var(--radius);
  background: var(--glass);
  font-size: 14px;
  text-align: start;
}

.orbits button:hover { border-color: var(--mint) }
.orbits small { grid-column: 1 / 3; color: var(--dim) }

/* A phone on its side has room for the first lesson only if the name takes one line. The 540px is
   `short_window` in layout.stet. */
@media (height < 540px) {
  .welcome { gap: 12px; padding-block: 16px 12px }
  h1 { max-width: none; font-size: 34px }
  h1 + p { font-size: 15px }
}

/* The pilot flies in the top 40% of an upright screen: `upright_pilot_share` in layout.stet. */
@media (orientation: portrait) {
  .welcome {
    width: 100%;
    gap: 14px;
    padding: 37dvh max(16px, 50vw - 240px) 20px;
    background: linear-gradient(#070b1800 30dvh, #070b18d8 42dvh) local;
  }

  h1 + p, .lessons { font-size: 14px }
  .primary { bottom: -12px }
  .orbits button { padding-inline: 9px; font-size: 13px }
}
