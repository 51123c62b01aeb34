import icons { Icon }
import widgets/tooltips
import ./caption { Caption }
import ./crate { Crate }
import ./dragging
import ./how_to_play { HowToPlay }
import ./leave_question { LeaveQuestion }
import ./new_game { NewGame }
import ./session
import ./sitting { Sitting }
import ./sound
import ./stage { Stage }
import ./standings { Standings }
import ./targets
import ./theory_card { TheoryCard }
import ./wall_dialog { WallDialog }

// The game is only ever replaced by starting a new one or its return, by loading the saved one, or
// by bringing one back from the wall.
claim never uses Sitting.new except [session.begin, session.restored]
claim never uses Sitting.returned except [session.begin_return]
claim never uses Sitting.resumed except [session.restored, session.bring_back]

// Only their own controls make a person's move, start a new game or a return, bring a beast back,
// or take a move back.
claim never uses Sitting.attach except [targets.Target, targets.Tag, dragging.drop]
claim never uses session.begin except [NewGame]
claim never uses session.begin_return except [Caption]
claim never uses session.bring_back except [WallDialog]
claim never uses Sitting.take_back except [Masthead]

// A beast only comes back if nothing would be abandoned, or the player has agreed to that.
claim before session.bring_back(_) {
  session.stake returned none or leave_question.agrees_to_leave returned true
}

// A debate is only counted as its game is saved.
claim never uses Standings.count except [session.update_standings]

// Nothing else writes to the saved game, the wall of beasts or the standings.
claim never uses Storage.set except [
  session.save,
  session.bring_back,
  session.update_standings,
  sound.toggle,
]

type Popup = new_game | wall | how_to_play

var popup: Popup? = none

view Page() {
  <main
    class="museum dark"
    on.keydown.escape={session.hold(none)}
    on.pointermove={dragging.follow(event)}
  >
    <Masthead/>
    for side in session.setup.shown_sides() key side.name { <TheoryCard side={side}/> }
    <div class="stage"><Stage/><Caption on.play_again={@popup = :new_game}/></div>
    <Crate/>
    <dragging.CarriedBone/>
    <tooltips.Tooltips/>
    match @popup {
      some(:new_game) => <NewGame on.close={@popup = none}/>
      some(:wall) => <WallDialog on.close={@popup = none}/>
      some(:how_to_play) => <HowToPlay on.close={@popup = none}/>
      none => {}
    }
    <LeaveQuestion/>
  </main>
}

view Masthead() {
  <header class="masthead">
    <h1>"Whose Skeleton Is It"</h1>
    <Tool label="Hint" disabled={not session.is_own_turn} on.click={session.hint()}>
      <Icon name={icons.lightbulb}/>
    </Tool>
    <Tool label="Take back" disabled={not session.can_take_back} on.click={session.take_back()}>
      <Icon name={icons.undo_2}/>
    </Tool>
    <Tool label="New game" on.click={@popup = :new_game}><Icon name={icons.package_open}/></Tool>
    <Tool label="Escaped" on.click={@popup = :wall}><Icon name={icons.footprints}/></Tool>
    <Tool label="Rules" on.click={@popup = :how_to_play}>
      <Icon name={icons.circle_question_mark}/>
    </Tool>
    <Tool label={if sound.is_on { "Mute" } else { "Unmute" }} on.click={sound.toggle()}>
      <Icon name={if sound.is_on { icons.volume_2 } else { icons.volume_x }}/>
    </Tool>
  </header>
}

// A small screen shows only the icon.
view Tool(label: Str, children: view(), ...button) {
  <button class="ghost" aria-label={label} ...>children() <span>{label}</span></button>
}
