// The list of dares, which marks those that have been won.
import icons { Icon }
import ./rules/dares { Dare }
import ./trophies

pub view DareList() {
  <section class="dares" aria-labelledby="dares-title">
    <h2 id="dares-title">"Dares"<small>"Each needs an upright finish"</small></h2>
    <ul>
      for dare in Dare.all {
        is_won = trophies.is_won(dare)
        <li class.won={is_won}>
          <span role="img" aria-label={if is_won { "Won" } else { "Not yet won" }}>
            <Icon name={if is_won { icons.circle_check } else { icons.circle }}/>
          </span>
          <div><b>{dare.title}</b><small>{dare.task}</small></div>
        </li>
      }
    </ul>
  </section>
}
