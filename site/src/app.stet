// The frame around every screen.
import calls { CallError }
import widgets/dialog
import ./replay/replay
import ./table/table

pub view Layout(children: view()) {
  <div class="page light">
    <header class="masthead">
      <a href="/"><img src="/toast.svg" alt="" width="34" height="34"/>"Butter Side Down"</a>
    </header>
    children()
    <dialog.ConfirmDialog/>
  </div>
}

view NotFound(_error: CallError) at else in Layout {
  <title>"Not found"</title>
  <main class="empty"><h1>"There's no toast here."</h1><a href="/">"Back to the table"</a></main>
}
