// The page: the world, with its caption and panels over it and its controls beneath.
import icons { Icon }
import widgets/dialog { Sheet }
import widgets/toasts { ToastList }
import widgets/tooltips { Tooltips }
import ./card { Card }
import ./commands { Help }
import ./logbook { JournalButtons, Logbook }
import ./overlay { Compass, Hints, StorageWarning, TitleAndCaption }
import ./readouts { Energy, Headcount }
import ./session
import ./stage { Stage }
import ./timeline { Transport, Years }
import ./toolbox { Toolbox, WinterPicker }

view Page() {
  var shows_figures = false

  <main class="dark" on.keydown={commands.press(event)}>
    <section class="stage">
      <Stage/>
      <TitleAndCaption/>
      <Hints/>
      <StorageWarning/>
      <Compass/>
      <WinterPicker/>
      <div class="panels">
        if session.watched is some(who) { <Card who={who}/> }
        if logbook.is_open { <Logbook/> }
      </div>
    </section>
    <footer class="dock">
      <div class="transport">
        <Transport/>
        <JournalButtons/>
        <button class="ghost icon help-button" aria-label="Help" on.click={commands.show_help()}>
          <Icon name={icons.info}/>
        </button>
      </div>
      <div class="shelf">
        <Toolbox/>
        <Headcount/>
        <Years/>
        <Energy/>
        <button
          class="ghost icon figures-button"
          aria-label="Chart and figures"
          on.click={@shows_figures = true}
        >
          <Icon name={icons.chart_column}/>
        </button>
      </div>
    </footer>
    if @shows_figures { <FiguresSheet on.close={@shows_figures = false}/> }
    if commands.shows_help { <Help/> }
    <ToastList/>
    <Tooltips/>
  </main>
}

// A small screen has no room for these in its dock.
view FiguresSheet(on.close) {
  <Sheet
    side={:bottom}
    class="figures-sheet"
    aria-label="The chart and the figures"
    on.close={on.close()}
  >
    <header>
      <Headcount/>
      <button class="ghost icon" aria-label="Close the chart" on.click={on.close()}>
        <Icon name={icons.x}/>
      </button>
    </header>
    <Years/>
    <Energy/>
  </Sheet>
}
