import icons { Icon }
import ./caption { Caption }
import ./crate { Crate }
import ./game { Side }
import ./session
import ./stage { Stage }
import ./theory_card { TheoryCard }

view Page() {
  <main class="museum dark" on.keydown.escape={session.hold(none)}>
    <Masthead/>
    for side in Side.all key side.name { <TheoryCard side={side}/> }
    <div class="stage"><Stage/><Caption/></div>
    <Crate/>
  </main>
}

view Masthead() {
  <header class="masthead">
    <h1>"Whose Skeleton Is It"</h1>
    <button class="ghost" disabled={not session.is_own_turn} on.click={session.hint()}>
      <Icon name={icons.lightbulb}/><span>"Hint"</span>
    </button>
    <button class="ghost" disabled={not session.can_take_back} on.click={session.take_back()}>
      <Icon name={icons.undo_2}/><span>"Take back"</span>
    </button>
  </header>
}
