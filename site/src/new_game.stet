// The dialog that sets up the next game.
import widgets/dialog
import ./bestiary { Creature }
import ./drawing { Portrait }
import ./game { Side }
import ./pose { diagram_pose }
import ./rival { Rank }
import ./session
import ./setup { Setup }
import ./wording { abandon_warning }

pub view NewGame(on.close) {
  var draft = session.setup.suggestion(session.debate is not none)

  fn shuffle() {
    count = Creature.all.size
    first = Random.below(count)
    @draft.choose(:first, Creature.all[first])
    @draft.choose(:second, Creature.all[(first + 1 + Random.below(count - 1)) % count])
  }

  <dialog.Dialog class="wide-dialog" aria-label="Set up a game" on.close={on.close()}>
    <form
      on.submit={
        session.begin(@draft)
        on.close()
      }
    >
      <h2>"A new crate has arrived"</h2>
      if session.stake() is some(stake) {
        <p class="alert warning" role="alert">{abandon_warning("Opening a new crate", stake)}</p>
      }
      <fieldset class="rivals">
        <legend>"Opponent"</legend>
        for rank in Rank.all key rank.name {
          <Choice
            group="rival"
            label="The {rank.title}"
            is_chosen={@draft.rival == rank}
            autofocus={session.setup.rival == rank}
            on.choose={@draft = @draft.against(rank)}
          >
            <strong>"The {rank.title}"</strong><small>{rank.manner}</small>
          </Choice>
        }
        <Choice
          group="rival"
          label="A friend"
          is_chosen={@draft.rival is none}
          autofocus={session.setup.rival is none}
          on.choose={@draft = @draft.against(none)}
        >
          <strong>"A friend"</strong><small>"Takes turns at this screen"</small>
        </Choice>
      </fieldset>
      for side in @draft.shown_sides() key side.name { <Theories draft={edit @draft} side={side}/> }
      <footer>
        <button type="button" class="ghost" on.click={shuffle()}>"Surprise me"</button>
        <button type="button" class="ghost" on.click={@draft.swap_order()}>
          "Swap who starts"
        </button>
        <button type="button" class="cancel" on.click={on.close()}>"Cancel"</button>
        <button class="primary">"Open the crate"</button>
      </footer>
    </form>
  </dialog.Dialog>
}

// The row of creatures for one side. An arrow key chooses each one that it passes, so those choices
// all start from the setup that the arrows set off from, until the focus moves in some other way.
view Theories(edit draft: Setup, side: Side) {
  var before_arrows: Setup? = none
  var is_arrow_down = false

  fn choose(creature: Creature) {
    if @before_arrows is some(setup) { @draft = setup }
    @draft.choose(side, creature)
  }

  <fieldset
    class="creatures {@draft.style_of(side)}"
    on.keydown={
      @is_arrow_down = event.key.starts_with("Arrow")
      if @is_arrow_down and @before_arrows is none { @before_arrows = @draft }
    }
    on.keyup={@is_arrow_down = false}
    on.focusout={if not @is_arrow_down { @before_arrows = none }}
  >
    <legend>"{@draft.owner(side)} theory, which moves {side.name}"</legend>
    for creature in Creature.all key creature.name {
      <Choice
        group="theory-{side.name}"
        label="{creature.nickname}, moving {side.name}"
        is_chosen={@draft.creature(side) == creature}
        on.choose={choose(creature)}
      >
        <Portrait placed={diagram_pose(creature).placed()}/>
        <span>{creature.nickname}</span>
      </Choice>
    }
  </fieldset>
}

// A radio button that's drawn as a tile.
view Choice(group: HtmlName, label: Str, is_chosen: Bool, on.choose, children: view(), ...input) {
  <label class="choice">
    <input
      type="radio"
      name={group}
      aria-label={label}
      checked={is_chosen}
      ...
      on.change={on.choose()}
    />
    children()
  </label>
}
