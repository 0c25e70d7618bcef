.toolbar {
  display: flex;
  gap: 2px;
}

button { color: #dcd6f7; }
