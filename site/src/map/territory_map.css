/* While a piece is picked, a finger has to be able to drag it without scrolling the page. */
.territories:has(:global([aria-pressed="true"])) { touch-action: none; }
