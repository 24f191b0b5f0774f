// A level's hives, laid out as a comb, with honey in those that are solved.
import widgets/dialog
import ./comb
import ./dialog_top { DialogTop }
import ./layout { hexagon }
import ./progress { hives_of }
import ./saving
import ./session

pub view Picker(on.close) {
  hives = hives_of(session.id.level)
  solved = hives.count(id => saving.progress.status(id) == :solved)

  <dialog.Dialog aria-label="Choose a hive" on.close={on.close()}>
    <DialogTop title="{session.id.level.title} hives" on.close={on.close()}/>
    <svg class="picker" viewBox={layout.view_box(3)} role="group" aria-label="Hives">
      for at, spot in comb.spots(3) key at {
        id = hives[at]
        status = saving.progress.status(id)
        <a
          href={id.address()}
          aria-label="Hive {id.number}, {status.name}"
          aria-current={if id == session.id { "page" }}
          data-status={status.name}
          on.click={on.close()}
        >
          <g transform={layout.place(spot)}>
            <polygon points={hexagon}/><text y="11">{id.number}</text>
          </g>
        </a>
      }
    </svg>
    <p class="solved-count">"{solved} of {hives.size} solved"</p>
  </dialog.Dialog>
}
