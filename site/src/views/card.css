.paper-card {
  position: relative;
  display: grid;
  grid-template: auto 1fr / minmax(0, 1fr);
  margin: 0;
  overflow: hidden;
  border-radius: var(--radius);
  background: var(--card);
  box-shadow: 0 0 0 1px var(--border), 0 2px 6px #3a281412;
}

.paper-card:hover { box-shadow: 0 0 0 1px var(--primary-text), 0 8px 20px #3a281428 }

/* The paper's name is the button, and it reaches over the whole card. */
.opener { position: static; font: inherit }
.opener::after { content: ""; position: absolute; inset: 0; cursor: pointer }
.paper-card:hover .opener { color: var(--primary-text) }

.caption { display: flex; flex-direction: column; padding: 0.8rem 0.9rem }
header, footer { display: flex; flex-wrap: wrap; justify-content: space-between; gap: 0 0.5rem }
header { align-items: baseline }
footer { align-items: center }
h3 { margin: 0; font-size: 1.3rem }
p { margin: 0 }
.about { margin-bottom: auto; font-size: 0.8rem }
.on-hand { color: var(--primary-text); font-weight: 600 }

.figures { margin: 0.7rem 0; padding: 0.55rem 0; border-block: 1px solid var(--border) }
.nested { font-size: 0.8rem; line-height: 1.2rem }

/* A card with nothing nested leaves that line empty, so that its figures line up with the others'. */
:global(ul):has(.nested) .figures:not(:has(.nested)) { padding-bottom: calc(0.55rem + 1.2rem) }

dl { display: flex; justify-content: space-between; gap: 0.5rem; margin: 0 }
dl div { display: grid; align-content: space-between }
dt { color: var(--muted-foreground); font-size: 0.72rem; font-weight: 400 }
dd { margin: 0; font-weight: 600; white-space: nowrap }

footer label { position: relative; margin: -0.6rem; padding: 0.6rem; font-size: 0.85rem }
footer p { display: grid }
.cost { font: 600 1.25rem / 1.2 var(--font-heading) }

/* A card is never split. It has a border, since a shadow would show on the page before. */
@media print {
  .paper-card { border: 1px solid var(--border); break-inside: avoid }
  .paper-card, .paper-card:hover { box-shadow: none }
}
