.gantry {
  position: absolute;
  inset-inline-start: 0;
  inset-block-start: calc(158 * var(--unit));
  display: grid;
  grid-template: repeat(6, calc(58 * var(--unit))) / minmax(0, 1fr);
  gap: calc(8 * var(--unit));
  inline-size: calc(168 * var(--unit));
  padding-block: calc(14 * var(--unit));
  padding-inline: calc(8 * var(--unit));
  background: #0b0a1ce6;
  box-shadow: 0 0 22px 6px #080714;
}

.lane-sign {
  position: relative;
  display: flex;
  align-items: center;
  gap: calc(9 * var(--unit));
  width: 100%;
  min-width: 0;
  height: 100%;
  min-height: 0;
  padding: 0 calc(10 * var(--unit));
  border: 1px solid color-mix(in srgb, var(--paint) 45%, transparent);
  background-color: color-mix(in srgb, var(--paint) 9%, #0d0b20);
  font-size: max(11px, 16 * var(--unit));
}

.lane-sign:hover { border-color: var(--paint); }

.lane-sign:has(.on-its-way) { border: 1px dashed var(--paint); }

.on-its-way {
  position: absolute;
  inset: auto 4px -5px auto;
  padding: 1px 5px;
  border-radius: 6px;
  background: var(--paint);
  color: #080714;
  font-size: max(9px, 12 * var(--unit));
  font-weight: 600;
  line-height: 1.1;
}

.choice {
  gap: 12px;
  height: auto;
  padding-block: 6px;
}

/* A border marks the chosen one, since a check mark would push its rhythm out of line. */
.choice::after { display: none; }
.choice[aria-selected="true"] { box-shadow: inset 0 0 0 1px var(--paint); }

.emblem {
  display: flex;
  color: var(--paint);
}

.emblem :global(svg) {
  width: 1.45em;
  height: 1.45em;
  color: inherit;
}

.words {
  display: grid;
  flex: 1;
  line-height: 1.25;
  text-align: start;
  white-space: nowrap;
}

small {
  font-size: 0.82em;
  color: #bdb6dc;
}

.rhythm {
  width: 104px;
  height: 16px;
  fill: var(--paint);
}

.rhythm path {
  stroke: #ffffff40;
  stroke-width: 0.25;
}

/* These match picture/bodywork.stet. */
.paint-cart { --paint: #ff4757; }
.paint-scooter { --paint: #35e0ff; }
.paint-bubble_car { --paint: #ff5fcf; }
.paint-taxi { --paint: #ffd93d; }
.paint-van { --paint: #6e8eff; }
.paint-bus { --paint: #3dffa2; }
.paint-truck { --paint: #ff8c32; }
.paint-closed { --paint: #c9a2ff; }

@container (max-inline-size: 1150px) {
  .lane-sign { background-image: none; }
}

@container (max-inline-size: 900px) {
  .lane-sign small { display: none; }
}

@media (max-width: 479px), (max-width: 700px) and (min-height: 501px) {
  .lane-sign {
    writing-mode: horizontal-tb;
    flex-direction: column;
    justify-content: center;
    padding: 0;
    font-size: max(9px, 16 * var(--unit));
  }

  .lane-sign .emblem { font-size: 1.6em; }
  .lane-sign .words { flex: none; }

  .on-its-way {
    inset: auto 0 -4px;
    padding-inline: 0;
    text-align: center;
    white-space: normal;
  }

  .lane-sign small { display: none; }
}

/* On a small phone on its side, the lane's name takes all of its sign. */
@media (min-width: 480px) and (max-height: 500px) {
  @container (max-inline-size: 520px) {
    .lane-sign .emblem { display: none; }
    .on-its-way { inset: auto -12px -7px auto; white-space: nowrap; }
  }
}
