.toolbar {
  display: flex;
  gap: 2px;
}

button { color: #dcd6f7; }

@container style(--layout: upright) {
  .toolbar {
    flex: 1 1 100%;
    justify-content: space-between;
  }

  button {
    flex-direction: column;
    gap: 2px;
    height: auto;
    padding: 6px 4px;
    font-size: 0.7rem;
  }
}

@container style(--layout: sideways) {
  button {
    gap: 4px;
    height: 32px;
    min-height: 0;
    padding-inline: 5px;
    font-size: 0.75rem;
  }
}

/* A small phone on its side only has room for the words. */
@container style(--layout: sideways) and style(--breadth: narrow) {
  button :global(svg) { display: none; }
}
