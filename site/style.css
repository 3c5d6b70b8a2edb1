@import "stet/look";

@palette { color: #b4471f; gray: warm; buttons: ink }

:root {
  --font-script: "Courier Prime", Courier, "Courier New", "Liberation Mono", monospace;
  --radius: 6px;
  --bar-height: 4.25rem;
  --paper: light-dark(#fffefa, #23211e);
  --paper-shadow: 0 1px 2px #0001, 0 10px 28px -14px #0004;
  --slate-yellow: #f5c542;
}

@media screen {
  html, body { background: light-dark(#f1ece2, #161513) }
}

p { margin: 0 }

/* Each category has a highlighter pen, and an ink of the same hue. */
.cast { --highlight: light-dark(#ffcdc7, #70302b); --ink: light-dark(#b02a20, #ffa69c) }
.prop { --highlight: light-dark(#e3d0ff, #4f3880); --ink: light-dark(#6a35c2, #c9abff) }
.costume { --highlight: light-dark(#c2eec2, #235733); --ink: light-dark(#1b6e35, #8fdca3) }
.effect { --highlight: light-dark(#c2e3ff, #1f4b73); --ink: light-dark(#14609f, #8fc9fb) }

/* The worse an item's condition, the darker its color. */
.intact { --wear: light-dark(#e9e6df, #3a3733); --wear-ink: light-dark(#4a453e, #d8d3ca) }
.messy { --wear: light-dark(#fbdf9a, #6b5213); --wear-ink: light-dark(#5e4300, #ffe7ad) }
.damaged { --wear: #b9401f; --wear-ink: #fff }
.destroyed { --wear: light-dark(#26221f, #000); --wear-ink: #fff }

.spare-tag {
  padding: 0.05rem 0.4rem;
  border: 1px solid #1d1b19;
  border-radius: 3px;
  background: var(--slate-yellow);
  color: #1d1b19;
  font-size: 0.72rem;
  font-weight: 700;
  white-space: nowrap;
}

/* A small heading over a group of controls or a list. */
.eyebrow {
  margin: 0;
  color: var(--ink, var(--muted-foreground));
  font-size: 0.72rem;
  font-weight: 700;
  letter-spacing: 0.07em;
  text-transform: uppercase;
}

.notice {
  display: flex;
  flex-wrap: wrap;
  align-items: center;
  justify-content: space-between;
  gap: 0.5rem 1.5rem;
  margin-bottom: 1.5rem;
  padding: 0.6rem 0.75rem 0.6rem 1rem;
  border: 1px solid light-dark(#e6cf87, #5a4a1a);
  border-radius: var(--radius);
  background: light-dark(#fcf1c9, #302913);
}

@media print {
  html, body { background: #fff; print-color-adjust: exact }
  .notice, main .screen-header { display: none }
}

/* A screen's title and its line of help, followed by its buttons. */
.screen-header { display: flex; flex-wrap: wrap; align-items: center; gap: 0.5rem }
.screen-header hgroup { margin: 0 auto 0 0 }
.screen-header h2 { margin: 0; font-size: 1.3rem }
.screen-header > button:not(.primary) { border: 1px solid var(--border); background: var(--paper) }
