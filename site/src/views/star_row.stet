// Three stars, of which some have been earned, for the score and for each round's tab.
import ../rules/score { Stars }

pub view StarRow(count: Stars) {
  <span class="stars" role="img" aria-label={count.with_noun("star", "stars")}>
    for star in 1..=3 {
      if star <= count {
        <span class="earned">"★"</span>
      } else {
        <span><span class="pale">"★"</span><span class="hollow">"☆"</span></span>
      }
    }
  </span>
}
