/* The field shares the chips' frame, which shows its focus. */
.multi-select :global(.multi-select) { display: contents }
.multi-select:has(:global(input:focus-visible)) { outline: 2px solid var(--ring); outline-offset: -1px }
