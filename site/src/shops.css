.shops {
  position: absolute;
  inset-inline-start: calc(330 * var(--unit));
  inset-block-start: 0;
  display: grid;
  grid-template: calc(113 * var(--unit)) / repeat(16, calc(60 * var(--unit)));
}

.shop {
  all: unset;
  display: grid;
  place-content: end center;
  border-radius: 8px 8px 0 0;
  font-size: max(9px, 12 * var(--unit));
  color: #cfc8f0;
  cursor: pointer;
}

.shop:hover, .shop[aria-expanded="true"] { background: #ffffff14; }
.shop:focus-visible { box-shadow: inset 0 0 0 2px white; }

.choice { gap: 12px; }

.tubes {
  width: 28px;
  height: 28px;
  fill: none;
  stroke-width: 2.6;
  stroke-linecap: round;
  stroke-linejoin: round;
}

/* The name stands upright at the shop's front, and reaches a little onto the sidewalk. */
@media (max-width: 479px), (max-width: 700px) and (min-height: 501px) {
  .shops { grid-template-rows: calc(126 * var(--unit)); }

  .shop {
    writing-mode: horizontal-tb;
    place-content: center end;
    font-size: 11px;
    font-weight: 600;
    color: white;
    text-shadow: 0 0 3px #080714, 0 0 3px #080714;
  }
}

@media (min-width: 480px) and (max-height: 500px) {
  .shop { line-height: 0.9; }
}
