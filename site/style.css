@import "stet/look";

/* Color is kept for the engineers, so the page itself is ink on paper. */
@palette { color: #2f5573; gray: neutral; buttons: ink }

:root {
  --paper: light-dark(#fffefb, #15181c);
  --alarm: light-dark(#c81e1e, #ff7b72);
  --wash: 17%;
}

.tint-0 { --tint: light-dark(#0d8a80, #3cc9bb); }
.tint-1 { --tint: light-dark(#d3630b, #fb9a4b); }
.tint-2 { --tint: light-dark(#2b6bd6, #6ea5ff); }
.tint-3 { --tint: light-dark(#8a4fd0, #bb92f5); }
.tint-4 { --tint: light-dark(#5a8a12, #9ccc4a); }
.tint-5 { --tint: light-dark(#c93d8a, #f586c1); }
.tint-6 { --tint: light-dark(#a17c00, #e6c23d); }
.tint-7 { --tint: light-dark(#566579, #a3b1c4); }
.tint-8 { --tint: light-dark(#8a5433, #cf9a78); }
.tint-9 { --tint: light-dark(#0a88b8, #62d0f7); }

.alarm { color: var(--alarm); }

.person::before {
  content: "";
  display: inline-block;
  width: 0.65em;
  height: 0.65em;
  margin-right: 0.45em;
  border-radius: 50%;
  background: var(--tint);
  print-color-adjust: exact;
}

/* A wide field and a narrow one, side by side. */
.pair {
  display: grid;
  grid-template-columns: minmax(0, 2fr) minmax(0, 1fr);
  gap: 1rem;
  align-items: end;
}

/* Two names may differ only in their last word, and one German word can be wider than a column. */
table .wrap { white-space: normal; overflow-wrap: anywhere; }

/* A notice may quote a name, or a file's heading, that's wider than a phone. */
.toast { overflow-wrap: anywhere; }
