// The rules in full.
import widgets/dialog
import widgets/shortcuts
import ./keys
import ./rules/cube { max_stake, min_limit }
import ./rules/tooth { goal, ouch_level }

pub view Help(on.close) {
  <dialog.Dialog class="help" aria-label="The rules" on.close={on.close()}>
    <header>
      <h2>"The rules"</h2>
      <button on.click={on.close()}>"Got it"</button>
    </header>
    <h3>"The race"</h3>
    <p>
      "Each turn, pick a treat and roll its two dice. Green loosens your tooth, and red changes your "
      "soreness. The first tooth to reach {goal} comes out, and wins the stake. If your soreness "
      "reaches {ouch_level}, that’s an ouch: the roll doesn’t count, and you spend your next turn "
      "with the ice pack, which takes all the soreness away."
    </p>
    <h3>"Doubling"</h3>
    <p>
      "Each race starts at one button. Before you roll, you may offer to double the stake. Your "
      "sibling can concede, and lose the stake as it stands, or accept and take the cube. Only the "
      "cube’s holder may double next, up to the limit. The most buttons wins the match."
    </p>
    <h3>"The stake limit"</h3>
    <p>
      "Before a match of so many races, agree on the most that one race can cost, from {min_limit} to "
      "{max_stake} buttons. Nobody may offer a double that would go over it, so a limit of 10 stops "
      "the stake at 8. The coach knows the limit. A match to a target has none to set."
    </p>
    <h3>"First to 3, 5 or 7"</h3>
    <p>
      "Races go on until a sibling has at least that many buttons. You may not double if winning the "
      "present stake would already win you the match. The first time that anyone is exactly one "
      "button short, the next race is the quiet race, where nobody may double. A match has one at most."
    </p>
    <h3>"The coach"</h3>
    <p>
      "She knows the odds of every position. In a match of so many races, she counts every button "
      "alike, whatever the score. In a match to a target, she plays to win the match, and spare "
      "buttons count for nothing. "
      "An offer is " <span class="tag early">"Early"</span> " if waiting was clearly better, "
      <span class="tag late">"Late"</span> " if it was already due one roll earlier, and "
      "otherwise " <span class="tag good">"Just right"</span> ". Her rule of thumb is to double at "
      "about 70%, and to accept with about one chance in four. With a target, the score can change both."
    </p>
    <h3>"Keys"</h3>
    <shortcuts.Sheet commands={keys.commands}/>
  </dialog.Dialog>
}
