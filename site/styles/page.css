/* The page's colors and type, and the frame round its pictures. */
:root {
  --font-heading: "Iowan Old Style", "Palatino Linotype", Palatino, Georgia, "Liberation Serif", serif;
  --radius: 10px;
  --paper: light-dark(#faf5e9, #171a17);
  --sheet: light-dark(#fffdf7, #222622);
  --ink: #2b2015;
  --loved: light-dark(#c2306b, #f58fb6);
  --liked: light-dark(#3c8133, #86c873);
  --disliked: light-dark(#b5452c, #f0907a);
}

html, body { background: var(--paper); }

main {
  display: grid;
  grid-template-columns: minmax(0, 1fr);
  gap: 12px;
  box-sizing: content-box;
  max-width: 1320px;
  margin: auto;
  padding: 16px 8px 48px;
}

/* Pictures and dialogs are centered by their own margins. */
main > :not(.picture, dialog) { margin-inline: 8px; }

h1, h2, h3, h4 { margin: 0; font-family: var(--font-heading); }

.masthead {
  display: flex;
  flex-wrap: wrap;
  gap: 10px 24px;
  align-items: center;
  justify-content: space-between;
}

.masthead h1 { font-size: 2.1rem; line-height: 1.1; letter-spacing: -0.01em; }

.picture {
  position: relative;
  width: fit-content;
  max-width: 100%;
  margin-inline: auto;
  overflow: auto hidden;
  border-radius: 18px;
  box-shadow: 0 1px 2px #0002, 0 10px 30px -14px #3b2a1266;
  user-select: none;
}

.picture > svg { display: block; max-width: none; }

.toolbar { display: flex; flex-wrap: wrap; gap: 6px 16px; align-items: center; }
.stepper { display: flex; gap: 6px; align-items: center; }
.stepper button { border-radius: 50%; }
.stepper h2 { min-width: 10em; font-size: 1.25rem; text-align: center; }
.caption { flex: 1 1 18rem; margin: 0; color: var(--muted-foreground); }
.caption.telling { color: var(--foreground); font-weight: 600; }
.allowance { display: block; color: var(--muted-foreground); font-weight: normal; }

/* The caption keeps one height as its words change, or the tree would jump under a dragged saw. */
@media (width < 1100px) {
  .toolbar { column-gap: 0; }
  .stepper { margin-right: auto; }
  .caption { flex-basis: 100%; order: 1; min-height: 2lh; }
  .caption:has(.allowance) { min-height: 3lh; }
}

@media (width < 480px) {
  .masthead h1 { font-size: 1.8rem; }
  .stepper { gap: 0; }
  .stepper h2 { font-size: 1.05rem; }
  .toolbar > button { padding-inline: 8px; }
}

@media (width < 360px) {
  .caption { min-height: 3lh; }
  .caption:has(.allowance) { min-height: 5lh; }
}

.explanation {
  display: grid;
  grid-template-columns: repeat(auto-fit, minmax(16rem, 1fr));
  gap: 8px 32px;
  margin-top: 16px;
  padding-top: 20px;
  border-top: 1px solid var(--border);
  color: var(--muted-foreground);
}

.explanation b { color: var(--foreground); }

.link-notice { display: flex; flex-wrap: wrap; gap: 4px 12px; justify-content: space-between; margin-block: 0; }
