@import "stet/look";
@import "./styles/frame.css";
@import "./styles/panels.css";
@import "./styles/marks.css";
@import "./styles/runs.css";
@import "./styles/curve.css";

@palette { color: #0e7490; gray: cool }

:root {
  --radius: 8px;
  --paper: light-dark(#eef2f5, #0b1117);
  --surface: light-dark(#ffffff, #131c25);
  --background: var(--surface);
  --well: light-dark(#f7f9fb, #0e161e);
  --rule: light-dark(#dbe2e9, #263341);
  --ink: light-dark(#12202c, #e8eff5);
  --boom: light-dark(#c2410c, #fb923c);
  --mended: light-dark(#7c3aed, #c4a5ff);
  --faint: light-dark(#94a3b8, #5b6b7d);
  --caution: light-dark(#854d0e, #facc15);
}

html, body {
  background: var(--paper);
  font-variant-numeric: tabular-nums;
}
