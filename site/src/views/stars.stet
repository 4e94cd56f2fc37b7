import icons { Icon }

// A score out of three.
pub view Stars(count: Int) {
  <span class="stars" role="img" aria-label={count.with_noun("star", "stars")}>
    for star in 0..3 { <Star is_earned={star < count}/> }
  </span>
}

// The stars that a limit on ink is worth. They fill all at once, or three could be read as two.
pub view Prize(count: Int, earned: Int) {
  <span class="stars" role="img" aria-label={count.with_noun("star", "stars")}>
    for _ in 0..count { <Star is_earned={count <= earned}/> }
  </span>
}

view Star(is_earned: Bool) {
  <Icon
    name={icons.star}
    class.earned={is_earned}
    fill={if is_earned { "currentColor" } else { "none" }}
  />
}
