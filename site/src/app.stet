import ./crate { Crate }
import ./game { Side }
import ./session
import ./stage { Stage }
import ./theory_card { TheoryCard }

view Page() {
  <main class="museum dark" on.keydown.escape={session.hold(none)}>
    <header class="masthead">
      <h1>"Whose Skeleton Is It"</h1>
    </header>
    <div class="stage"><Stage/></div>
    <Crate/>
    for side in Side.all key side.name { <TheoryCard side={side}/> }
  </main>
}
