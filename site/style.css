@import "stet/look";

/* The red is that of the copihue, Chile's national flower. */
@palette { color: #a5302a; gray: warm }

:root {
  --font-heading: "Iowan Old Style", "Palatino Linotype", Palatino, Georgia, "Liberation Serif", serif;
  --radius: 6px;
  --desk: light-dark(#f6f2ea, #181614);
  /* Paper always lies on a dark cloth, where its shades can be told apart. */
  --cloth: #263a3c;
  --on-cloth: #edf3f0;
  --ink: #2a2420;
  --thread: #b5342c;
  --offcut: #b9a98c;
}

@media screen {
  body { background: var(--desk) }
}

h1, h2, h3 { font-family: var(--font-heading); font-weight: 500; letter-spacing: 0 }

.shade-white { --paper: #fdfdfe }
.shade-natural { --paper: #f5f1e5 }
.shade-ivory { --paper: #faf1d6 }
.shade-cream { --paper: #f4e2b8 }
.shade-gray { --paper: #dddbd3 }

.swatch {
  display: inline-block;
  flex: none;
  width: 1em;
  height: 1em;
  border: 1px solid #0004;
  border-radius: 50%;
  background: var(--paper);
  vertical-align: -0.15em;
}

.eyebrow {
  margin: 0;
  color: var(--primary-text);
  font: 600 0.75rem / 1.4 var(--font-sans);
  letter-spacing: 0.1em;
  text-transform: uppercase;
}

.cloth {
  background: radial-gradient(120% 100% at 40% 10%, #ffffff1c, transparent) var(--cloth);
  color: var(--on-cloth);
  print-color-adjust: exact;
}

@media print {
  .cloth { --cloth: #fff; --on-cloth: var(--ink) }
}
