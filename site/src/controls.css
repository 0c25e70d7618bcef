.controls {
  display: flex;
  flex-wrap: wrap;
  align-items: center;
  justify-content: space-between;
  gap: 14px 24px;
}

.transport {
  display: flex;
  gap: 10px;
}

.transport button {
  height: 52px;
  padding-inline: 20px;
  border-radius: 26px;
  font-size: 1rem;
  font-weight: 600;
}

.go {
  min-width: 220px;
  border: 1px solid var(--green);
  background: var(--green);
  color: #04200f;
  box-shadow: 0 0 28px #3dffa270;
}

.go.stop {
  background: transparent;
  color: var(--green);
  box-shadow: none;
}

.call {
  min-width: 172px;
  border: 1px solid var(--red);
  background: transparent;
  color: #ff8f99;
}

/* The two sliders give up room to the three menus, so that a laptop has all five in one row. */
.settings {
  display: grid;
  flex: 1 1 594px;
  grid-template-columns: minmax(98px, 1.35fr) minmax(80px, 1fr) repeat(3, minmax(128px, 1fr));
  gap: 12px 8px;
  white-space: nowrap;
}

/* With just the menus' gap, the two sliders would read as one line. */
@media (min-width: 701px) {
  .settings > :first-child :global(input) { width: calc(100% - 16px); }
}

label {
  grid-template-rows: auto 36px;
  align-items: center;
  gap: 2px;
  font-size: 0.8rem;
  color: #bdb6dc;
}

b { color: white; }
select { background-color: #15122e; }

footer {
  display: flex;
  flex-wrap: wrap;
  justify-content: space-between;
  gap: 4px 24px;
  color: #bdb6dc;
}

footer p { margin: 0; }

.caption {
  min-width: min(100%, 24rem);
  color: white;
}

.caption::before {
  content: "";
  display: inline-block;
  width: 10px;
  height: 10px;
  margin-inline: 6px 10px;
  border-radius: 50%;
  background: var(--lamp);
  box-shadow: 0 0 10px var(--lamp);
}

.light-green { --lamp: var(--green); }
.light-amber { --lamp: var(--amber); }
.light-red { --lamp: var(--red); }

/* The street is taller than a phone's screen, so these two buttons stay within reach. */
@media (max-width: 479px), (max-width: 700px) and (min-height: 501px) {
  .transport {
    position: fixed;
    inset: auto 0 0;
    z-index: 1;
    padding: 10px 12px;
    background: #080714e6;
  }

  .transport button {
    flex: 2;
    min-width: 0;
    height: 46px;
    padding-inline: 8px;
    font-size: 0.85rem;
  }

  .transport .go { flex: 3; }
  .settings { grid-template-columns: repeat(2, minmax(0, 1fr)); column-gap: 16px; }
  footer { padding-bottom: 70px; }
}

/* With the phone on its side they stand next to the street, in the room that stage.css leaves,
   and end above the route. */
@media (min-width: 480px) and (max-height: 500px) {
  .transport {
    position: absolute;
    inset: 92px 0 auto auto;
    flex-direction: column;
    width: max(104px, 100% - 200dvh + 132px);
    max-width: 180px;
    height: min(170px, 50vw - 154px, 100dvh - 150px);
  }

  .transport button {
    flex-direction: column;
    min-width: 0;
    flex: 1;
    min-height: 0;
    padding-inline: 8px;
    border-radius: 18px;
    font-size: 0.9rem;
    white-space: normal;
  }
}

/* The very smallest have no room for the buttons' icons. */
@media (min-width: 480px) and (max-width: 620px) and (max-height: 500px),
  (min-width: 480px) and (max-height: 310px) {
  .transport button { padding-block: 0; line-height: 1.1; }
  .transport :global(svg) { display: none; }
}

/* A small phone on its side has the sliders in one row, and the menus in another. */
@media (min-width: 480px) and (max-width: 700px) and (max-height: 500px) {
  .settings { grid-template-columns: repeat(6, minmax(0, 1fr)); column-gap: 24px; }
  .settings > * { grid-column: span 3; }
  .settings > :has(select) { grid-column: span 2; }
}
