import ../rules/price { star_prices }

pub view Stars(dollars: Int) {
  <span class="stars" role="img" aria-label="{price.stars(dollars)} of {star_prices.size} stars">
    for at in 0..star_prices.size {
      if at < price.stars(dollars) { <span class="earned">"★"</span> } else { "☆" }
    }
  </span>
}
