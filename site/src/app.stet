import ./bestiary { Creature }
import ./drawing { Portrait }
import ./pose { diagram_pose }

view Page() {
  <main>
    <h1>"Whose Skeleton Is It"</h1>
    <div class="bestiary">
      for creature in Creature.all {
        <figure>
          <Portrait placed={diagram_pose(creature).placed()}/>
          <figcaption>{creature.nickname}</figcaption>
        </figure>
      }
    </div>
  </main>
}
