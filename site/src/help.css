h2:focus-visible { outline: none; }
