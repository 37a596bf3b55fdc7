// A lunar orbiter's console, on which a trainee decides when to unload the reaction wheels.
import widgets/dialog
import widgets/shortcuts { Command }
import widgets/tabs
import widgets/toasts
import widgets/tooltips
import ./session
import ./views/comparison { Comparison }
import ./views/console { ConsolePanel }
import ./views/darkroom { Darkroom }
import ./views/dials { Wheels }
import ./views/help { Help }
import ./views/masthead { Masthead }
import ./views/orbit { Orbit }
import ./views/pictures { Pictures }
import ./views/planner { Planner }
import ./views/timeline { Timeline }
import ./views/unloadings { Unloadings }

// Only running the clock can write to the logbook, so looking at a shift never does.
claim never uses Storage.set except [session.record_attempt]
claim never uses session.record_attempt except [session.run_for]

type Shortcut = run | next | accept | skip | help

const commands: List<Command<Shortcut>> = [
  Command { id: Shortcut.run, label: "Run or pause", keys: "r" },
  Command { id: Shortcut.next, label: "Go to the next decision", keys: "n" },
  Command { id: Shortcut.accept, label: "Accept the proposal", keys: "a" },
  Command { id: Shortcut.skip, label: "Skip the proposal", keys: "s" },
  Command { id: Shortcut.help, label: "Show this help", keys: "?" },
]

var listener = shortcuts.Listener()
var shows_help = false

fn press(event: KeyEvent) {
  if event.repeat or session.shows_planner { return }
  match @listener.press(event, commands) else return {
    :run => session.toggle_clock()
    :next => session.jump_ahead()
    :accept => session.accept()
    :skip => session.skip()
    :help => open_help()
  }
}

fn open_help() {
  session.pause()
  @shows_help = true
}

view Page() {
  <main on.keydown={press(event)}>
    <Masthead on.help={open_help()}/>
    <tabs.Panel id="missions" class="mission">
      <p class="briefing">{session.mission.briefing}</p>
      <div class="deck"><Orbit/><Wheels/><ConsolePanel/></div>
      <Timeline key={session.mission_index}/>
      <div class="results"><Pictures/><Comparison/></div>
      <Unloadings/>
    </tabs.Panel>
    if @shows_help {
      <Help on.close={@shows_help = false}><shortcuts.Sheet commands={commands}/></Help>
    }
    if session.shows_planner { <Planner/> }
    <Darkroom/>
    <dialog.ConfirmDialog/>
    <toasts.ToastList/>
    <tooltips.Tooltips/>
  </main>
}
