.dashes {
  position: absolute;
  inset-inline-start: calc(330 * var(--unit));
  inset-block-start: calc(168 * var(--unit));
  display: grid;
  grid-template: repeat(6, calc(66 * var(--unit))) / repeat(16, calc(60 * var(--unit)));
}

button {
  all: unset;
  position: relative;
  cursor: pointer;
  touch-action: manipulation;
  -webkit-tap-highlight-color: transparent;
}

button::after {
  content: "";
  position: absolute;
  inset-inline: calc(12 * var(--unit));
  inset-block: calc(28 * var(--unit)) calc(2 * var(--unit));
  border: 2px dashed transparent;
  border-radius: 50%;
}

@media (hover: hover) {
  button:hover::after { border-color: #ffe2a6b0; }
}

button:focus-visible::after { border: 2px solid white; }

/* This answers a tap at once, since the crow may have to wait for a gap in the traffic. */
button[aria-pressed="true"]::after { animation: ordered 1.6s ease-in; }

@keyframes ordered {
  from { border-color: #ffe2a6; }
}
