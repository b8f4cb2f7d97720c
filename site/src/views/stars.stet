import icons { Icon }
import ../rules/scores { most_stars }

pub view Stars(earned: Int, is_fresh: Bool = false) {
  <span class="stars" class.fresh={is_fresh} role="img" aria-label="{earned} of {most_stars} stars">
    for at in 0..most_stars {
      <span class.earned={at < earned}><Icon name={icons.star}/></span>
    }
  </span>
}
