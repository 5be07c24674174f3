@import "stet/look";

@palette { color: #5cf2b0; gray: cool }

/* The canvas uses the same colors, from src/picture/shapes.stet. */
:root {
  --ink: #eaf1ff;
  --night: #070b18;
  --gold: #ffd166;
  --mint: #5cf2b0;
  --ember: #ff8a5c;
  --ice: #6cc7ff;
  --dim: #a3b1cf;
  --glass: #0a1024cc;
  --edge: #8ea6ff2e;
  --radius: 10px;
}

body {
  background: var(--night);
}

main {
  position: fixed;
  inset: 0;
  color: var(--ink);
  font-variant-numeric: tabular-nums;
}

#sky,
#stage {
  position: absolute;
  inset: 0;
  width: 100%;
  height: 100%;
  outline: none;
  touch-action: none;
  user-select: none;
  -webkit-user-select: none;
  -webkit-tap-highlight-color: transparent;
}

dialog {
  --background: #0d142b;
  --popover: #0d142b;
  --card: #0d142b;
  --border: var(--edge);
  width: min(460px, 100vw - 20px);
  border: 1px solid var(--edge);
  border-radius: 18px;
  padding: 22px clamp(14px, 4vw, 24px);
  color: var(--ink);
}

.choices {
  display: flex;
  flex-wrap: wrap;
  gap: 8px;
  margin-top: 16px;
}

.choices button {
  flex: 1;
  white-space: nowrap;
}

.choices button:not(.primary) {
  background: var(--edge);
}

.choices button:not(.primary):hover {
  background: #8ea6ff48;
}
