import widgets/tabs
import widgets/toasts
import widgets/tooltips
import ./views/roads { RoadTabs }
import ./views/stage { Stage }
import ./views/workshop { Workshop }

view Page() {
  <div class="page dark">
    <header>
      <h1>"Wheels for a Bumpy Road"</h1>
      <RoadTabs/>
    </header>
    <main>
      <tabs.Panel id="roads">
        <Stage/>
        <Workshop/>
      </tabs.Panel>
    </main>
    <toasts.ToastList/>
    <tooltips.Tooltips/>
  </div>
}
