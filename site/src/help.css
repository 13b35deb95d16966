.help { padding-bottom: 0; }

/* The button takes the focus, so it stays in view, or a phone would open the help at its end. */
footer { position: sticky; bottom: 0; margin: 0; padding: 10px 0 16px; background: var(--paper); }
