// The page: the world, with its captions over it and its controls beneath.
import widgets/tooltips { Tooltips }
import ./stage { Stage }
import ./timeline { Transport, Years }
import ./toolbox { Toolbox }

view Page() {
  <main class="dark">
    <section class="stage"><Stage/></section>
    <footer class="dock">
      <Transport/>
      <div class="shelf">
        <Toolbox/>
        <Years/>
      </div>
    </footer>
    <Tooltips/>
  </main>
}
