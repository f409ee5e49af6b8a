// The gold star for a case that's closed unaided.
import icons { Icon }

pub view Star(...span) {
  <span class="star" ...>
    <Icon name={icons.star}/><span class="sr-only">"Earned a star"</span>
  </span>
}
