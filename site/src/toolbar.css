.toolbar {
  display: flex;
  gap: 2px;
}

button { color: #dcd6f7; }

@media (max-width: 700px) {
  .toolbar {
    flex: 1 1 100%;
    justify-content: space-between;
  }

  button {
    flex-direction: column;
    gap: 2px;
    height: auto;
    padding: 6px 4px;
    font-size: 0.7rem;
  }
}
