.toolbar {
  display: flex;
  gap: 2px;
}

button { color: #dcd6f7; }

@media (max-width: 479px), (max-width: 700px) and (min-height: 501px) {
  .toolbar {
    flex: 1 1 100%;
    justify-content: space-between;
  }

  button {
    flex-direction: column;
    gap: 2px;
    height: auto;
    padding: 6px 4px;
    font-size: 0.7rem;
  }
}

@media (min-width: 480px) and (max-height: 500px) {
  button {
    gap: 4px;
    height: 32px;
    min-height: 0;
    padding-inline: 5px;
    font-size: 0.75rem;
  }
}

/* A small phone on its side only has room for the words. */
@media (min-width: 480px) and (max-width: 700px) and (max-height: 500px) {
  button :global(svg) { display: none; }
}
