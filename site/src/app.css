.shell { --gutter: clamp(1rem, 2vw, 1.5rem); }
.shell > header { padding-inline: var(--gutter); }
h1 { margin: 0; font-size: 1rem; }
main { padding: 1rem var(--gutter) 3rem; }
.unreadable { margin-bottom: 1rem; }
.screens { align-self: stretch; border: 0; box-shadow: none; }
.screen { margin: 0; padding: 0; }
.document { max-width: 72rem; margin: 0.5rem auto; }

@media (max-width: 60rem) {
  .shell > header {
    position: static;
    flex-wrap: wrap;
    row-gap: 0;
    height: auto;
    padding-block: 0.5rem 0;
  }

  .screens { order: 1; width: 100%; }
}

@media print {
  .shell > header { display: none; }
}

@media (max-width: 30rem) {
  .shell > header { column-gap: 0; }
  h1 { width: 6.5rem; font-size: 0.85rem; line-height: 1.1; white-space: normal; }
  .row { --gap: 0.125rem; }
}
