.controls, .group { display: flex; flex-wrap: wrap; align-items: center; gap: 6px }
.race { min-width: 7.5em }
