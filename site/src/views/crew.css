/* The field shares the chips' frame. */
.multi-select :global(.multi-select) { display: contents }
