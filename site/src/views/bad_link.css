.bad-link { padding: 48px 20px; border: 1px solid var(--border); border-radius: 14px; text-align: center }
h2 { margin: 0 0 8px }
p { max-width: 34em; margin: auto; overflow-wrap: anywhere }
