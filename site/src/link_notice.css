.link-notice {
  display: flex;
  align-items: center;
  justify-content: space-between;
  gap: 12px;
  padding-block: 4px;
  padding-inline-end: 4px;
}

p { margin: 0; }
button { flex: none; }
