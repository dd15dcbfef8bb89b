// The first screen, which explains the game and sets up a match.
import unicode
import ./art/face { Face }
import ./coach/rivals { Rival }
import ./game
import ./record { Setup }
import ./rules/cube { Limit, max_stake, min_limit }
import ./rules/score { Target }
import ./rules/series { RaceCount }
import ./rules/tooth { Tooth, goal, ouch_level }
import ./art/props { TreatPicture }
import ./art/fairy { Fairy }
import ./screens

const race_counts: List<RaceCount> = [1, 3, 5, 7]
const targets: List<Target> = [3, 5, 7]

pub view Welcome() {
  var setup = game.setup
  var typed_limit = "{game.setup.length().limit()}"

  // A match to a target hides the field, and ignores whatever it holds.
  live limit: Limit? = if @setup.target is none { parse_limit(@typed_limit) } else { max_stake }

  fn start() {
    if @setup.problem() is not none { return }
    agreed = @limit else return
    game.start(Setup { ..@setup, limit: agreed })
    screens.show(:board)
  }

  <section class="pitch">
    <h2>"Whose wobbly tooth comes out first?"</h2>
    <p>
      "Anyone can roll dice. The buttons go to the sibling who knows when to double, and when to refuse."
    </p>
  </section>
  <Basics/>
  <form class="setup sheet" on.submit={start()}>
    <h2>"Pick your sibling"</h2>
    <div class="rivals">
      for rival in Rival.all { <RivalCard rival={rival} chosen={edit @setup.rival}/> }
      <RivalCard rival={none} chosen={edit @setup.rival}/>
    </div>
    <div class="details">
      <Details setup={edit @setup}/>
      if @setup.target is none {
        <label class="limit">
          "Stake limit" <input inputmode="numeric" value={edit @typed_limit}/>
        </label>
      }
      <button class="chunky gold" disabled={@setup.problem() is not none or @limit is none}>
        "Start wobbling"
      </button>
    </div>
    if @setup.problem() is some(problem) { <p class="danger" role="alert">{problem}</p> }
    <LimitNotice limit={@limit}/>
    if game.has_started { <p class="muted">"A new match replaces the last one."</p> }
  </form>
}

fn parse_limit(typed: Str) -> Limit? { Limit.of(try unicode.trim(typed).to_int()) }

view LimitNotice(limit: Limit?) {
  if limit is some(agreed) {
    highest = cube.highest_stake(agreed)
    if highest < agreed {
      <p class="muted" role="status">
        "The stake only ever doubles, so it will stop at {highest}."
      </p>
    }
  } else {
    <p class="danger" role="alert">
      "The limit must be a whole number from {min_limit} to {max_stake}."
    </p>
  }
}

view Basics() {
  <div class="basics">
    <div>
      <TreatPicture treat={:apple}/>
      <p>
        <strong>"Race to {goal}. "</strong>
        "Each turn, roll for a wiggle, an apple or a toffee. Reach soreness {ouch_level}, and you lose that roll and the next turn."
      </p>
    </div>
    <div>
      <span class="times-two" aria-hidden="true">"×2"</span>
      <p>
        <strong>"Double the stake. "</strong>
        "Offer before you roll. Your sibling must concede, or accept and get the sole right to double next."
      </p>
    </div>
    <div>
      <Fairy/>
      <p>
        <strong>"Face the coach. "</strong>
        "The Tooth Fairy calls each offer early, late or just right. She goes by the odds, and never by your luck."
      </p>
    </div>
  </div>
}

view RivalCard(rival: Rival?, edit chosen: Rival?) {
  live title: Text = if rival is some(who) {
    "{who.first_name}, age {who.age}"
  } else {
    "A real one"
  }

  <button
    type="button"
    class="plain rival right"
    aria-label={@title}
    aria-pressed={@chosen == rival}
    on.click={@chosen = rival}
  >
    <Face
      tooth={Tooth { looseness: 14 }}
      hair={face.hair_of(:right, rival)}
      mood={if @chosen == rival { :sly } else { :keen }}
    />
    <strong>{@title}</strong>
    <span>{rival?.habit else "Two people take turns at this screen."}</span>
  </button>
}

view Details(edit setup: Setup) {
  <label>"Your name" <input maxlength="12" value={edit @setup.left_name}/></label>
  if @setup.rival is none {
    <label>"Their name" <input maxlength="12" value={edit @setup.right_name}/></label>
  }
  <div class="length">
    <small>
      if @setup.target is none {
        "The coach plays for every button, whatever the score."
      } else {
        "The coach plays to win the match."
      }
    </small>
    <div class="segmented" role="group" aria-label="Length of the match">
      for count in race_counts {
        <button
          type="button"
          aria-pressed={@setup.target is none and @setup.race_count == count}
          on.click={@setup = Setup { ..@setup, race_count: count, target: none }}
        >
          {count.with_noun("race", "races")}
        </button>
      }
    </div>
    <div class="segmented" role="group" aria-label="Target of the match">
      for target in targets {
        <button
          type="button"
          aria-pressed={@setup.target == target}
          on.click={@setup.target = target}
        >
          "First to {target}"
        </button>
      }
    </div>
  </div>
}
