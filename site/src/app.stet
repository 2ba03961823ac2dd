// The page: the world, with its captions over it and its controls beneath.
import icons { Icon }
import widgets/toasts { ToastList }
import widgets/tooltips { Tooltips }
import ./captions { Energy, Headcount, Title }
import ./card { Card }
import ./commands { Help }
import ./logbook { JournalButtons, Logbook }
import ./session
import ./stage { Stage }
import ./timeline { Transport, Years }
import ./toolbox { Toolbox, WinterPicker }

view Page() {
  <main class="dark" on.keydown={commands.press(event)}>
    <section class="stage">
      <Stage/>
      <Title/>
      <WinterPicker/>
      <div class="panels">
        if session.watched is some(who) { <Card who={who}/> }
        if logbook.is_open { <Logbook/> }
      </div>
    </section>
    <footer class="dock">
      <div class="transport">
        <Transport/>
        <JournalButtons/>
        <button class="ghost icon" aria-label="Help" on.click={commands.show_help()}>
          <Icon name={icons.info}/>
        </button>
      </div>
      <div class="shelf">
        <Toolbox/>
        <Headcount/>
        <Years/>
        <Energy/>
      </div>
    </footer>
    if commands.shows_help { <Help/> }
    <ToastList/>
    <Tooltips/>
  </main>
}
