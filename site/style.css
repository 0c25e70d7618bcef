@import "stet/look";

@palette { color: #8f6bff }

:root {
  --green: #3dffa2;
  --amber: #ffb43d;
  --red: #ff4757;
  --radius: 10px;
}

body {
  min-height: 100dvh;
  background: radial-gradient(120% 70% at 50% 0, #1b1240, #080714 70%);
}

/* The page is as wide as it can be while the street and its controls still fit in the window. */
main {
  --popover: #15122e;
  --card: #15122e;
  --accent: #2a2454;
  --secondary: #2a2454;
  display: grid;
  grid-template-columns: minmax(0, 1fr);
  align-content: center;
  gap: 12px;
  width: min(100% - 24px, max(200dvh - 380px, 1020px));
  min-height: 100dvh;
  margin: auto;
  padding-block: 10px;
  background: none;
}

header {
  display: flex;
  flex-wrap: wrap;
  align-items: center;
  justify-content: space-between;
  gap: 4px 16px;
}

h1 {
  margin: 0;
  font-size: 1.6rem;
  font-weight: 600;
  color: #fff0d6;
  text-shadow: 0 0 6px #ff8c32, 0 0 26px #ff8c32;

  small {
    font: italic 400 0.7em Georgia, serif;
    color: #ffdcf5;
    text-shadow: 0 0 12px #ff5fcf;
  }

  span {
    color: #dfffee;
    text-shadow: 0 0 6px #14c873, 0 0 26px var(--green);
  }
}

.floating-panel { writing-mode: horizontal-tb; }

/* A narrow window is laid out as an upright phone, unless it's as low as a phone on its side and has
   room for that layout. The other sheets repeat these two queries, since older browsers have no way
   to ask for one by name. test/style-sheets.mjs checks that the copies agree. */
@media (max-width: 479px), (max-width: 700px) and (min-height: 501px) {
  h1 { font-size: 1.35rem; }

  /* The focus and the toasts keep clear of the two buttons that are fixed to the bottom. */
  html { scroll-padding-bottom: 76px; }
  .toasts { --toasts-inset: auto 12px 76px auto; }
}

/* On a phone that's on its side, the header keeps to one row, and leaves the rest to the street. */
@media (min-width: 480px) and (max-height: 500px) {
  main {
    position: relative;
    align-content: start;
    gap: 4px;
    padding-block: 2px 10px;
  }

  header { flex-wrap: nowrap; }
  h1 { font-size: min(1.1rem, 2.7vw); white-space: nowrap; }
}
