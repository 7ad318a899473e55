import icons { Icon }
import ./score { Stars }

pub view StarRow(stars: Stars) {
  <span class="star-row" role="img" aria-label="{stars} of 3 stars">
    for star in 1..=3 {
      <span class.earned={star <= stars}><Icon name={icons.star}/></span>
    }
  </span>
}
