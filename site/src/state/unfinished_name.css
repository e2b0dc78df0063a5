/* A disabled button would take the focus from the table, and hide the press from the keypad. */
.keeps-focus :global(button:disabled) {
  pointer-events: none;
}
