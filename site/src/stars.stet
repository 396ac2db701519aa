// Stars to read, and stars to choose.
import editing { Draft }
import icons { Icon }
import ../../src/state { Stars }
import ./wording

// Five stars, filled as far as `tenths`, so 35 fills three and a half.
pub view StarRow(tenths: Int, ...span) {
  <span class="stars" role="img" ...>
    <span class="unlit"><FiveStars/></span>
    <span class="lit" style.width="{tenths * 2}%"><FiveStars/></span>
  </span>
}

view FiveStars() {
  for position in 0..5 key position { <Icon name={icons.star}/> }
}

// These are ordinary radio buttons, so the arrow keys and screen readers work as usual.
pub view StarPicker(label: Str, edit stars: Draft<Stars>) {
  live chosen: Int = @stars.value() else 0

  <fieldset class="picker" name="stars">
    <legend>{label}</legend>
    <div class="choices">
      for count in 1..=5 key count {
        <label class.on={count <= @chosen}>
          <input
            type="radio"
            name="stars"
            value="{count}"
            checked={edit @stars}
            aria-label={count.with_noun("star", "stars")}
            required
          />
          <Icon name={icons.star}/>
        </label>
      }
      if @chosen > 0 { <strong>{wording.stars_name(@chosen)}</strong> }
    </div>
  </fieldset>
}
