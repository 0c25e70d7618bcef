.link-notice {
  display: flex;
  align-items: center;
  justify-content: space-between;
  gap: 12px;
  padding-block: 4px;
  padding-inline-end: 4px;
}

p { margin: 0; }
button { flex: none; }

/* On a small phone on its side, a taller notice would reach down to the start button. */
@container style(--layout: sideways) and style(--breadth: narrow) {
  p { font-size: 0.8rem; }
}
