import widgets/toasts
import widgets/tooltips
import ./views/stage { Stage }
import ./views/workshop { Workshop }

view Page() {
  <div class="page dark">
    <header>
      <h1>"Wheels for a Bumpy Road"</h1>
    </header>
    <main>
      <Stage/>
      <Workshop/>
    </main>
    <toasts.ToastList/>
    <tooltips.Tooltips/>
  </div>
}
