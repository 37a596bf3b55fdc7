// Explains the console to someone who has never heard of a reaction wheel.
import widgets/dialog
import ../rules/advice { caution_rpm }
import ../rules/plan { firing_minutes }
import ../rules/thrusters { warm_up }
import ../rules/unloading { safe_fuel_factor, safe_minutes }
import ../rules/wheels { limit_rpm }

pub view Help(children: view(), on.close) {
  <dialog.Dialog class="help" aria-label="How it works" on.close={on.close()}>
    <h2 tabindex="-1" autofocus>"How it works"</h2>
    <div class="topics">
      <section>
        <h3>"Why the wheels speed up"</h3>
        <p>
          "The orbiter points itself by spinning four wheels. Sunlight keeps twisting the craft, and "
          "the wheels soak that up. Turning passes momentum among the wheels and the body, but it "
          "takes the thrusters to get rid of it."
        </p>
      </section>
      <section>
        <h3>"What a firing costs"</h3>
        <p>
          "It takes {firing_minutes} minutes, spoils any picture that it overlaps, and nudges the "
          "orbit. It burns {warm_up} g to warm up, and more for the momentum that it removes, so a "
          "few big firings are cheaper than many small ones."
        </p>
      </section>
      <section>
        <h3>"What the console does"</h3>
        <p>
          "It proposes a firing near the time that a wheel passes {caution_rpm.with_commas()} rpm, "
          "and never over a protected observation. If a wheel reaches {limit_rpm.with_commas()} "
          "with no firing under way, the craft goes into safe mode for {safe_minutes} minutes. That "
          "burns {safe_fuel_factor}× the fuel, and loses even protected pictures."
        </p>
      </section>
      <section>
        <h3>"What you can do"</h3>
        <p>
          "Accept, move or skip each proposal. On the timeline, drag a firing, click in its row to "
          "add your own, and click an observation to protect or unprotect it. The console is "
          "cautious, so you can beat it. Then fail a wheel, and try on three."
        </p>
      </section>
      <section>
        <h3>"What the planner does"</h3>
        <p>
          "The console looks one limit ahead, and Plan the rest looks at all that's left of the "
          "shift. It picks the firings with the fewest safe modes, then the fewest Protected lost, "
          "the fewest Lost and the least fuel. Opening it marks your shift as helped. At 12:00 you "
          "see what it would have flown with nothing protected."
        </p>
      </section>
      <section>
        <h3>"What Protected lost counts"</h3>
        <p>
          "It's how many of the lost pictures were protected when the mission was handed over, "
          "whether a firing or safe mode took them. Unprotecting one makes room for a firing, but "
          "its loss still counts. You can't beat the console if you lose more of them than it does."
        </p>
      </section>
    </div>
    children()
    <footer><button class="primary" on.click={on.close()}>"Got it"</button></footer>
  </dialog.Dialog>
}
