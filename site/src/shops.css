.shops {
  position: absolute;
  inset-inline-start: calc(330 * var(--unit));
  inset-block-start: 0;
  display: grid;
  grid-template: calc(113 * var(--unit)) / repeat(16, calc(60 * var(--unit)));
}

.shop {
  all: unset;
  display: grid;
  place-content: end center;
  border-radius: 8px 8px 0 0;
  font-size: max(9px, 12 * var(--unit));
  color: #cfc8f0;
  cursor: pointer;
}

.shop:hover, .shop[aria-expanded="true"] { background: #ffffff14; }
.shop:focus-visible { box-shadow: inset 0 0 0 2px white; }

.choice { gap: 12px; }

.tubes {
  width: 28px;
  height: 28px;
  fill: none;
  stroke-width: 2.6;
  stroke-linecap: round;
  stroke-linejoin: round;
}

/* There's no room for the note's name beside its sign, but the menu still has it. */
@media (max-width: 700px) {
  .shop { color: transparent; }
}
