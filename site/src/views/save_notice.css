.save-notice { flex: 1 1 100%; margin: 0; font-weight: 600 }
