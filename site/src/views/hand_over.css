.hand-over {
  display: grid;
  grid-template-columns: minmax(0, 1fr) auto;
  align-items: end;
  column-gap: 0.5rem;
}

label { margin: 0; font-size: inherit; }
select { width: 100%; min-width: 0; }
[role="status"] { grid-column: 1 / -1; }
p { margin: 0.4rem 0 0; }
