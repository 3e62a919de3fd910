.unit-switch { align-content: center; padding-inline: 8px; font-size: 0.8125rem }

/* The tools have no room for it here, so it takes the corner that app.css keeps beside the heading. */
@media (max-width: 940px) {
  .unit-switch { position: absolute; top: 0; right: 12px; height: calc(8px + 1.75rem); padding-top: 8px }
}

@media (max-width: 760px) {
  .unit-switch { right: 0; column-gap: 4px }
}
