// A lunar orbiter's console, on which a trainee decides when to unload the reaction wheels.
import widgets/toasts
import widgets/tooltips
import ./views/console { ConsolePanel }
import ./views/dials { Wheels }
import ./views/orbit { Orbit }
import ./views/timeline { Timeline }

view Page() {
  <main class="dark">
    <header class="masthead">
      <hgroup>
        <h1>"Unloading the Spinning Wheels"</h1>
        <p>
          "Sunlight winds the wheels up. Slowing them costs fuel and pictures. You choose when."
        </p>
      </hgroup>
    </header>
    <div class="deck"><Orbit/><Wheels/><ConsolePanel/></div>
    <Timeline/>
    <toasts.ToastList/>
    <tooltips.Tooltips/>
  </main>
}
