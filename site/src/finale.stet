// The end of a puzzle: the hive's introduction, and bees that fly each count across the comb.
import icons { Icon }
import ./introduction { introduction, threads }
import ./layout
import ./levels { HiveId }
import ./saving
import ./session

pub view Finale() {
  <section class="sheet finale" aria-label="Finished" role="status">
    <h2>"“Hello. We are the hive.”"</h2>
    for at, line in introduction(session.puzzle) key at {
      <p class="line" style.animation-delay="{500 + 600 * at}ms">{line}</p>
    }
    <div class="row">
      for at, next in saving.progress.onward(session.id) key at {
        <a class="button" class.primary={at == 0} href={next.address()}>
          {next.title()}<Icon name={icons.arrow_right}/>
        </a>
      }
    </div>
  </section>
}

// Each bee carries one count, from the member who's counted to the one who counts her.
pub view Swarm() {
  members = session.puzzle.hive.members

  <g class="swarm" aria-hidden="true">
    for at, thread in threads(session.puzzle) key at {
      (from, to) = (members[thread.counted].spot, members[thread.counter].spot)
      <g transform={layout.place(from)}>
        <g
          class="flight"
          style.--x="{layout.center(to).x - layout.center(from).x}px"
          style.--y="{layout.center(to).y - layout.center(from).y}px"
          style.animation-delay="{400 + at * 370 % 2600}ms"
        >
          <Bee degrees={members[thread.counter].direction.degrees + 180}/>
        </g>
      </g>
    }
  </g>
}

// She faces east until she's turned.
view Bee(degrees: Int) {
  <g class="bee" transform="rotate({degrees})">
    <ellipse class="wing" cx="-3" cy="-10" rx="5.5" ry="9" transform="rotate(-20)"/>
    <ellipse class="wing" cx="-3" cy="10" rx="5.5" ry="9" transform="rotate(20)"/>
    <ellipse class="body" rx="12" ry="7.5"/>
    <path class="stripes" d="M-6 -6V6M1 -7V7"/>
    <circle class="head" cx="12" r="5"/>
  </g>
}
