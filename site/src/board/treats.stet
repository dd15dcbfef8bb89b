// The three treats to choose from, each with the faces of its dice and its risks right now.
import ../art/props { TreatPicture }
import ../game
import ../rules/dice { Treat }
import ../rules/tooth { Tooth, ouch_level }
import ../words

pub view Treats() {
  <div class="treats">
    for treat in Treat.all { <TreatButton treat={treat}/> }
  </div>
}

// This is never `disabled`, which would take the keyboard's focus away on every turn.
view TreatButton(treat: Treat) {
  live is_on_offer = game.is_asking and game.position.can_roll()
  live tooth = game.position.tooth(game.position.turn)

  <button
    class="plain treat"
    aria-label={words.treat_name(treat)}
    aria-describedby="dice-{treat.name}"
    aria-disabled={not (@is_on_offer and game.can_choose)}
    on.click={game.choose(:roll(treat))}
  >
    <TreatPicture treat={treat}/>
    <strong>{words.treat_name(treat)}</strong>
    <span class="dice" id="dice-{treat.name}">
      <span class="risks">
        if @is_on_offer { <Risks tooth={@tooth} treat={treat}/> }
      </span>
      <span class="faces">
        <small>"Looser"</small>
        for i, face in dice.progress_die(treat) key i { <span class="die progress">{face}</span> }
      </span>
      <span class="faces">
        <small>"Sorer"</small>
        for i, face in dice.soreness_die(treat) key i {
          is_ouch = @is_on_offer and @tooth.soreness + face >= ouch_level
          <span class="die sore" class.ouch={is_ouch}>{words.signed(face)}</span>
        }
      </span>
    </span>
  </button>
}

view Risks(tooth: Tooth, treat: Treat) {
  live ouch = tooth.ouch_chance(treat)
  live out = tooth.out_chance(treat)

  if @out > 0.0 {
    <span class="tag good">"{words.chance_as_percent(@out)} out"</span>
  }
  if @ouch > 0.0 {
    <span class="tag bad">"{words.chance_as_percent(@ouch)} ouch"</span>
  } else {
    <span class="tag">"Safe"</span>
  }
}
