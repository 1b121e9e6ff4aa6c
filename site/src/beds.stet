// A plot drawn as twenty beds, each of which stands for 5% of it.
import icons { Icon }

pub view Beds(cultivated: Int) {
  <div class="beds" role="img" aria-label="{cultivated}% of the beds planted">
    for bed in 0..20 {
      is_planted = bed < cultivated / 5
      <span class.planted={is_planted}>
        if is_planted { <Icon name={icons.sprout}/> }
      </span>
    }
  </div>
}
