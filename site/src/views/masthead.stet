// The title, the choice of mission, and the buttons that concern the whole shift.
import icons { Icon }
import widgets/dialog
import widgets/tabs
import ../rules/missions
import ../session

const indexes: List<Int> = List.filled_by(missions.all.size, index => index)

pub view Masthead(on.help) {
  <header>
    <hgroup>
      <h1>"Unloading the Spinning Wheels"</h1>
      <p>"Sunlight winds the wheels up. Slowing them costs fuel and pictures. You choose when."</p>
    </hgroup>
    <tabs.Tabs
      id="missions"
      aria-label="Missions"
      items={indexes}
      selected={session.mission_index}
      on.select={session.open_mission(value)}
    >
      view label(index) { {missions.all[index].title} }
    </tabs.Tabs>
    <div class="tools">
      <button class="ghost" on.click={await confirm_start_over()}>
        <Icon name={icons.rotate_ccw}/>"Start over"
      </button>
      <button class="ghost" on.click={on.help()}><Icon name={icons.info}/>"How it works"</button>
    </div>
  </header>
}

fn confirm_start_over() {
  session.pause()
  if not session.has_work
      or await dialog.confirm(
        "Start this shift over?",
        detail: "Its firings and pictures will be thrown away.",
        accept: "Throw them away",
        is_destructive: true,
      ) {
    session.start_over()
  }
}
