.stars { color: light-dark(#cfd4dc, #4a5160); line-height: 1; white-space: nowrap }
.earned { color: #f0a500 }
.hollow { display: none }

/* In high contrast every star has the text's color, so its shape has to tell. */
@media (forced-colors: active) {
  .stars, .earned { color: inherit }
  .pale { display: none }
  .hollow { display: inline }
}
