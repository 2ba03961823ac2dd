// The controls for time: playing, scrubbing through a year, and a chart of the years to jump among.
import icons { Icon }
import ./rules/calendar { Season, ticks_per_year }
import ./rules/change
import ./rules/tally { Outcome, Tally }
import ./session

const speeds = [1, 3, 10]

live tick = session.player.target()
live year = calendar.year_of(@tick)

pub view Transport() {
  live is_playing = session.player.is_playing

  <button
    class="primary icon"
    aria-label={if @is_playing { "Pause" } else { "Play" }}
    on.click={session.toggle_playing()}
  >
    <Icon name={if @is_playing { icons.pause } else { icons.play }}/>
  </button>
  <div class="segmented" role="group" aria-label="Speed">
    for speed in speeds {
      <button aria-pressed={session.player.speed == speed} on.click={session.set_speed(speed)}>
        "{speed}×"
      </button>
    }
  </div>
  <p class="date">"{calendar.season_of(@tick).title}, year {@year + 1}"</p>
  <Scrubber/>
}

view Scrubber() {
  <div class="scrubber">
    <input
      type="range"
      aria-label="Time of year"
      min="0"
      max={ticks_per_year - 1}
      value={calendar.time_of_year(@tick)}
      on.pointerdown={session.scrub_to(@tick)}
      on.input={session.scrub_to(@year * ticks_per_year + value)}
    />
    <div class="seasons" aria-hidden="true">
      for season in Season.all { <span>{season.title}</span> }
    </div>
  </div>
}

const years_shown = 12

// The chart always has a few years after this one, so there's a way on as well as back.
pub view Years() {
  live tallies = session.player.history.tallies()
  live end = max(@year + 4, years_shown)

  <div class="years" role="group" aria-label="Years">
    for shown in @end - years_shown..@end {
      <Year number={shown} tally={@tallies.get(shown)}/>
    }
  </div>
}

view Year(number: Int, tally: Tally?) {
  live is_changed = change.any_on_in(session.player.journal.changes(), number)

  <button
    class="plain year"
    class.changed={@is_changed}
    aria-label="Year {number + 1}"
    aria-pressed={number == @year}
    data-tip={
      if @is_changed { "You made a change. {tooltip_for(tally)}" } else { tooltip_for(tally) }
    }
    on.click={session.jump_to(number * ticks_per_year + calendar.time_of_year(@tick))}
  >
    <span class="bars">
      if tally is some(counted) {
        <span class="walk"><Bar outcome={counted.walkers}/></span>
        <span class="stay"><Bar outcome={counted.stayers}/></span>
      }
    </span>
    "{number + 1}"
  </button>
}

view Bar(outcome: Outcome) {
  <i style.height="{F64(outcome.chose - outcome.starved) / 5.5}px"></i>
  <i class="starved" style.height="{F64(outcome.starved) / 5.5}px"></i>
}

fn tooltip_for(tally: Tally?) -> Text {
  Tally { stayers, walkers } = tally else return "Go on to this year"
  "{stayers.chose} stayed, and {stayers.starved} of them starved. {walkers.chose} walked, and {walkers.starved} starved."
}
