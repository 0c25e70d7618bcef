.toolbar {
  display: flex;
  gap: 2px;
}

button { color: #dcd6f7; }

@media (max-width: 700px) {
  .toolbar {
    flex: 1 1 100%;
    justify-content: space-between;
  }

  button {
    flex-direction: column;
    gap: 2px;
    height: auto;
    padding: 6px 4px;
    font-size: 0.7rem;
  }
}

@media (min-width: 701px) and (max-height: 500px) {
  button {
    gap: 4px;
    height: 32px;
    min-height: 0;
    padding-inline: 5px;
    font-size: 0.75rem;
  }
}
