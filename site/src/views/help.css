.help { width: min(38rem, 100vw - 2rem) }
h2:focus { outline: none }
h3 { margin: 14px 0 2px }
p { margin: 0 0 8px }
code { display: block; word-break: break-all }
