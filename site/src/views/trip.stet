// The raindrop's journey in words, and as a side view.
import icons { Icon }
import ../map/journey { Journey }
import ../state/rain

pub view Trip() {
  <section class="trip">
    <header>
      <h2>"A raindrop’s trip"</h2>
      if rain.has_fallen {
        <button class="ghost icon small" aria-label="Remove the raindrop" on.click={rain.dry_up()}>
          <Icon name={icons.x}/>
        </button>
      }
    </header>
    if rain.journey is some(journey) { <Profile journey={journey}/> }
    <div id="story" role="status">
      if rain.journey is some(journey) {
        for at, line in journey.story() key at { <p>{line}</p> }
      } else if rain.has_fallen {
        <p>"It fell in the sea, so it’s already home."</p>
      } else {
        <p>"Pick Rain and press anywhere on the land, to follow a drop down to the sea."</p>
      }
    </div>
  </section>
}

const profile_width = 290.0
const profile_height = 48.0

fn profile_point(journey: Journey, step: Int) -> (F64, F64) {
  share = F64(journey.altitudes[step]) / F64(max(journey.altitudes[0], 1))
  (profile_width * F64(step) / F64(journey.steps()), profile_height * (1.0 - share))
}

view Profile(journey: Journey) {
  live line = List
    .filled_by(journey.points.size, step => profile_point(journey, step))
    .map(((x, y)) => "{x.to_fixed(1)},{y.to_fixed(1)}")
    .join(" ")
  live drop = profile_point(journey, journey.step_at(rain.progress))

  <svg
    viewBox="-5 -5 {profile_width + 10.0} {profile_height + 10.0}"
    role="img"
    aria-label="The drop’s descent, from the side"
  >
    <polygon points="0,{profile_height} {@line}"/>
    <polyline points={@line}/>
    <circle cx={@drop.0} cy={@drop.1} r="4"/>
  </svg>
}
