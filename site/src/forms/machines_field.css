.machines { display: grid; gap: 0.375rem; }

/* machines_field.stet explains the hidden option. */
.machines :global([role="option"]):has(.hidden-option),
.machines :global(.floating-panel):has(:global(:only-child) > .hidden-option) { display: none; }
