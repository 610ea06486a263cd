#cities :global(td) { white-space: normal }
.buttons { display: inline-flex }
.buttons button { margin: 0 }
