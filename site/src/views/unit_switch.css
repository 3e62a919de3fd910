.unit-switch { align-self: center; padding-inline: 8px; font-size: 0.8125rem }
