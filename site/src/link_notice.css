.link-notice {
  display: flex;
  align-items: center;
  justify-content: space-between;
  gap: 12px;
  padding-block: 4px;
  padding-inline-end: 4px;
}

p { margin: 0; }
button { flex: none; }

/* On a small phone on its side, a taller notice would reach down to the start button. */
@media (min-width: 480px) and (max-width: 700px) and (max-height: 500px) {
  p { font-size: 0.8rem; }
}
