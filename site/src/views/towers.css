svg { display: block; width: 100% }
