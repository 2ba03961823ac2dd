// The page: the world, with its captions over it and its controls beneath.
import widgets/tooltips { Tooltips }
import ./rules/calendar { ticks_per_year }
import ./session
import ./stage { Stage }
import ./toolbox { Toolbox }

view Page() {
  live tick = session.player.target()

  <main class="dark">
    <section class="stage"><Stage/></section>
    <footer class="dock">
      <Toolbox/>
      <input
        type="range"
        aria-label="Time of year"
        min="0"
        max={ticks_per_year - 1}
        value={calendar.time_of_year(@tick)}
        on.input={session.scrub_to(calendar.year_of(@tick) * ticks_per_year + value)}
      />
    </footer>
    <Tooltips/>
  </main>
}
