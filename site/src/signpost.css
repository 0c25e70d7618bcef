/* Its two boards hang over the stalls' awnings, behind the far sidewalk, and grow downward if they
   need more room. The picture is 1320 units long, and the awnings are its last 44 across. */
.route {
  position: relative;
  display: flex;
  align-items: start;
  justify-content: space-between;
  gap: 6px;
  margin-top: calc(-100% * 42 / 1320);
}

.board {
  display: flex;
  align-items: center;
  gap: 4px;
  min-height: 52px;
  padding: 3px 5px;
  border: 1px solid #ff5fcfb0;
  border-radius: 14px;
  background: #0d0b20;
  box-shadow: 0 0 14px #ff5fcf50;
}

.board:last-child { flex-shrink: 0; }

h2 {
  margin: 0 0 0 6px;
  font: italic 400 1rem Georgia, serif;
  color: #ffdcf5;
  text-shadow: 0 0 12px #ff5fcf;
}

.legs {
  flex-wrap: wrap;
  gap: 4px 0;
}

.legs :global(.sortable-row) {
  gap: 0;
  padding: 0;
  border: 0;
  background: none;
  box-shadow: none;
}

.legs :global(.sortable-handle) {
  width: 20px;
  min-width: 0;
  height: 38px;
  min-height: 0;
  margin: 0;
  padding: 11px 1px 11px 9px;
  color: #bdb6dc;
}

.leg {
  display: grid;
  place-content: center;
  width: 34px;
  height: 38px;
  padding: 0;
  border: 1px solid color-mix(in srgb, var(--neon) 35%, transparent);
  border-radius: 8px;
  color: var(--neon);
  line-height: 1;
  text-align: center;
  touch-action: manipulation;
}

.leg b {
  font-size: 1.15rem;
  color: inherit;
  text-shadow: 0 0 10px var(--neon);
}

.leg small:empty { display: none; }

.leg small {
  font-size: 10px;
  font-weight: 600;
  color: white;
}

.leg:hover { border-color: var(--neon); }
.leg.next { border: 2px dashed var(--neon); }

.leg[aria-current="step"] {
  background: var(--neon);
  color: #080714;
  box-shadow: 0 0 16px var(--neon);
}

.leg[aria-current="step"] small { color: inherit; }
.leg:focus-visible { outline: 2px solid white; }

/* These match picture/colors.stet. */
.street-a { --neon: #35e0ff; }
.street-b { --neon: #ff5fcf; }
.street-c { --neon: #ffd93d; }
.street-d { --neon: #3dffa2; }
.street-e { --neon: #ff8c32; }
.street-f { --neon: #c9a2ff; }

.tool {
  gap: 4px;
  height: 36px;
  padding-inline: 7px;
  border: 1px solid transparent;
  background: none;
  color: #dcd6f7;
}

.tool:hover:enabled { border-color: #dcd6f7; }

.stay[aria-pressed="true"] {
  border-color: var(--amber);
  background: var(--amber);
  color: #080714;
  box-shadow: 0 0 16px #ffb43d90;
}

/* On a phone the stalls are a sliver down one side, so it stands before the street's near end. */
@media (max-width: 479px), (max-width: 700px) and (min-height: 501px) {
  .route {
    order: -1;
    flex-wrap: wrap;
    margin: 0 0 8px;
  }

  .board { flex: auto; }
  .tool { flex: auto; }
  h2 { display: none; }
  .legs :global(.sortable-handle) { width: 24px; padding-inline: 10px 4px; }
}

@media (min-width: 480px) and (max-height: 500px) {
  .route { margin-top: -20px; }
}

@media (min-width: 480px) and (max-width: 700px) and (max-height: 500px) {
  .route { flex-wrap: wrap; }
}
