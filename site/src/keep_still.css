.room { display: contents }
.unseen { visibility: hidden }
.ending::after { content: attr(data-text); visibility: hidden }

/* With this margin, a grid that's being pressed counts as being in view already. */
.unscrolled :global([role="grid"]:hover) { scroll-margin-block: -100vh }
@media (hover: none) {
  .unscrolled :global([role="grid"]) { scroll-margin-block: -100vh }
}
