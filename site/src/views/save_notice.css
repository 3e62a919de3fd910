.save-notice { flex: 1 1 100%; margin: 0; font-weight: 600 }

@media (max-width: 760px) {
  .save-notice { grid-column: 1 / -1; font-size: 0.85em }
}
