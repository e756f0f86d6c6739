.picture {
  display: grid;
  grid-template-rows: minmax(0, 1fr) 20%;
  gap: 5%;
  aspect-ratio: 10 / 9;
  padding: 7% 0 5%;
  overflow: hidden;
}

.cover-cerro { --cover: #c4503c }
.cover-chucao { --cover: #d9a03a }
.cover-garua { --cover: #7da27a }
.cover-salar { --cover: #6d9cc4 }

.stand { container-type: size; display: grid; place-items: center }

.open-book {
  /* This is the length of a millimeter, at the largest scale that fits the stand. */
  --mm: min(100cqh / var(--page-height), 43cqw / var(--page-width));
  display: flex;
  perspective: calc(var(--mm) * var(--page-width) * 7);
  filter: drop-shadow(0 6px 6px #0008);
}

.page {
  position: relative;
  width: calc(var(--mm) * var(--page-width));
  height: calc(var(--mm) * var(--page-height));
  overflow: hidden;
  background: linear-gradient(var(--outward), #3a281450, #3a281416 5%, transparent 22%) var(--paper);
  color: var(--ink);
  font-family: var(--font-heading);
  font-size: calc(var(--mm) * min(var(--page-width) / 16.5, var(--page-height) / 20));
  line-height: 1.4;
}

.verso {
  --outward: to left;
  transform: rotateY(11deg);
  transform-origin: right;
  box-shadow: -1px 0 #0003, -2px 0 var(--paper), -3px 0 0 2px var(--cover);
}

.recto {
  --outward: to right;
  margin-left: -1px;
  transform: rotateY(-11deg);
  transform-origin: left;
  box-shadow: 1px 0 #0003, 2px 0 var(--paper), 3px 0 0 2px var(--cover);
}

/* The poem is "Tarde en el hospital", by Carlos Pezoa Véliz (1879–1908). */
.page {
  --opening: "TARDE EN EL HOSPITAL\A\A Sobre el campo el agua mustia\A cae fina, grácil, leve;\A con el agua cae angustia:\A llueve…\A\A Y pues solo en amplia pieza,\A yazgo en cama, yazgo enfermo,\A para espantar la tristeza,\A duermo.";
  --ending: "\A\A Pero el agua ha lloriqueado\A junto a mí, cansada, leve;\A despierto sobresaltado:\A llueve…\A\A Entonces, muerto de angustia\A ante el panorama inmenso,\A mientras cae el agua mustia,\A pienso.";
}

.page::before, .page::after { position: absolute; inset: 13% 11% 0; white-space: pre }
.verso::before, .recto::after { content: var(--opening) }
.recto::before, .verso::after { content: var(--ending) }

/* The print on the back of the leaf shows through, mirrored, as far as the paper lets it. */
.page::after {
  opacity: calc(var(--show-through) * 1.1%);
  transform: scaleX(-1) translateY(0.7em);
  filter: blur(0.3px);
}

.closed-book {
  display: grid;
  grid-template: minmax(0, 1fr) / 36% 1fr;
  gap: 0.8rem;
  align-items: center;
}

.closed-book p { display: grid; margin: 0; font-size: 0.75rem; line-height: 1.2; text-align: right }
.spine { font: 1.2rem / 1.1 var(--font-heading) }

.foot-edge {
  display: flex;
  flex-direction: column;
  border-radius: 2px 0 0 2px;
  background: #4a3b2a;
  box-shadow: 0 0 0 2px var(--cover), 0 5px 8px #0008;
  transition: height 200ms;
}

.folded {
  flex-basis: 0;
  border-radius: 1rem 0 0 1rem;
  background: linear-gradient(transparent 55%, #3a281418 80%, #3a281470) var(--paper);
}
