// The bar that's above every screen.
import icons { Icon }

pub view Frame(children: view()) {
  <div class="shell">
    <header>
      <a class="brand" href="/"><Icon name={icons.network}/>"Patent Families With Gaps"</a>
    </header>
    children()
  </div>
}

pub view DeadEnd(why: Str) {
  <div class="empty">
    <h1>{why}</h1>
    <a class="button" href="/">"Start a new search"</a>
  </div>
}
