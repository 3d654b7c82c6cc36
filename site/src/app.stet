// The frame around every screen.
import ./table/screen

view Page() {
  <div class="page light">
    <header class="masthead">
      <a href="/"><img src="/toast.svg" alt="" width="34" height="34"/>"Butter Side Down"</a>
    </header>
    <screen.Table/>
  </div>
}
