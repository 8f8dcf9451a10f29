.shell { --gutter: clamp(1rem, 2vw, 1.5rem); }
.shell > header { padding-inline: var(--gutter); }
h1 { margin: 0; font-size: 1rem; }
main { padding: 1rem var(--gutter) 3rem; }
