// How the stars are shown.
import icons { Icon }
import ./game
import ./present_glacier
import ./rules/record { Record, Star }
import ./words

pub view EarnedStars(win: Record) {
  <ul class="earned" aria-label="{win.stars()} of 3 stars">
    for star in Star.all {
      <li class.missed={not win.has(star)}>
        <StarIcon is_lit={win.has(star)}/>
        {words.reason(star, win, present_glacier.number, game.saga.freezes)}
      </li>
    }
  </ul>
}

pub view RecordStars(record: Record?) {
  <span class="stars" role="img" aria-label="{record?.stars() else 0} of 3 stars">
    for star in Star.all { <StarIcon is_lit={record is some(it) and it.has(star)}/> }
  </span>
}

view StarIcon(is_lit: Bool) {
  <span class="star" class.lit={is_lit}><Icon name={icons.star}/></span>
}
