import icons { Icon }

// Five stars, filled as far as `tenths`, so 35 fills three and a half.
pub view StarRow(tenths: Int, ...span) {
  <span class="stars" role="img" ...>
    <span class="unlit"><FiveStars/></span>
    <span class="lit" style.width="{tenths * 2}%"><FiveStars/></span>
  </span>
}

view FiveStars() {
  for position in 0..5 key position { <Icon name={icons.star}/> }
}
