// The page: the world, with its captions over it and its controls beneath.
import widgets/tooltips { Tooltips }
import ./captions { Energy, Headcount, Title }
import ./card { Card }
import ./session
import ./stage { Stage }
import ./timeline { Transport, Years }
import ./toolbox { Toolbox, WinterPicker }

view Page() {
  <main class="dark">
    <section class="stage">
      <Stage/>
      <Title/>
      <WinterPicker/>
      if session.watched is some(id) { <Card id={id}/> }
    </section>
    <footer class="dock">
      <Transport/>
      <div class="shelf">
        <Toolbox/>
        <Headcount/>
        <Years/>
        <Energy/>
      </div>
    </footer>
    <Tooltips/>
  </main>
}
