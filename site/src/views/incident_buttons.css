.buttons { display: flex; flex-wrap: wrap; gap: 0.25rem }

/* Without their icons, all five fit on a phone's line. */
@media (max-width: 440px) {
  .buttons :global(button:not(.danger) svg) { display: none }
}
