// The top of the page, with the ways to another hive.
import icons { Icon }
import ./help { Help }
import ./layout
import ./levels { HiveId, Level }
import ./picker { Picker }
import ./saving
import ./session

pub view Masthead() {
  var is_picking = false
  var is_helping = false

  <header class="masthead">
    <h1><Emblem/>"The Hive Counts Itself"</h1>
    <nav aria-label="Levels">
      for level in Level.all {
        <a
          href={entrance(level).address()}
          aria-current={if level == session.id.level { "page" }}
          data-tip={pitch(level)}
        >
          {level.title}
        </a>
      }
    </nav>
    <div class="extras">
      <button class="ghost" aria-haspopup="dialog" on.click={@is_picking = true}>
        "Hive {session.id.number}"<Icon name={icons.chevron_down}/>
      </button>
      <button
        class="ghost"
        aria-label="How to play"
        aria-haspopup="dialog"
        on.click={@is_helping = true}
      >
        <Icon name={icons.circle_help}/><span class="help-words">"How to play"</span>
      </button>
    </div>
    if @is_helping { <Help on.close={@is_helping = false}/> }
    if @is_picking { <Picker on.close={@is_picking = false}/> }
  </header>
}

// Where a level's link leads.
fn entrance(level: Level) -> HiveId {
  if level == session.id.level { return session.id }
  saving.progress.first_unsolved(level) else HiveId { level, number: 1 }
}

table pitch(level: Level) -> Str {
  :hatchling => "Seven members, to learn their ways"
  :worker    => "Nineteen members"
  :forager   => "Thirty-seven members"
  :queen     => "Nineteen members, who argue in circles"
}

view Emblem() {
  <svg viewBox="-100 -98 200 190" aria-hidden="true">
    <polygon points={layout.hexagon} transform="translate(0 -46)"/>
    <polygon points={layout.hexagon} transform="translate(-50 40)"/>
    <polygon class="hollow" points={layout.hexagon} transform="translate(50 40) scale(.88)"/>
  </svg>
}
