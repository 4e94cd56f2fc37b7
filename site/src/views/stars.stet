pub view Stars(count: Int) {
  <span class="stars" role="img" aria-label={count.with_noun("star", "stars")}>
    for star in 0..3 { <span class.earned={star < count}>"★"</span> }
  </span>
}
