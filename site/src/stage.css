.scene {
  display: grid;
  grid-template-columns: minmax(0, 1fr);
}

/* The controls are placed in the picture's own units, which picture/layout.stet gives. */
.stage {
  --unit: calc(100cqi / 1320);
  container-type: inline-size;
  position: relative;
  aspect-ratio: 1320 / 660;
  border-radius: 14px;
  overflow: clip;
  box-shadow: 0 0 0 1px #ffffff1c, 0 0 90px #6b3cff2e;
}

canvas {
  position: absolute;
  inset: 0;
  width: 100%;
  height: 100%;
}

/* On an upright phone the street runs down the screen. This swaps the axes of all that's over it. */
@media (max-width: 479px), (max-width: 700px) and (min-height: 501px) {
  .stage {
    writing-mode: vertical-lr;
    width: 100%;
    aspect-ratio: 660 / 1320;
  }
}

/* On its side, a phone has room for the header, the street down to its stalls, and a row of the
   route. The two buttons stand to the right. */
@media (min-width: 480px) and (max-height: 500px) {
  .stage { width: min(100% - 112px, 200dvh - 144px); }
}
