// The bar that's above every screen. Its links carry the search along.
import icons { Icon }
import locale
import router
import widgets/toasts
import widgets/tooltips
import ../client_list
import ../portfolio

pub view Frame(children: view()) {
  live section: Text = router.segments().first() else ""
  live listed = client_list.entries.size

  <div class="shell">
    <header class="screen-only">
      <a class="brand" href="/"><Icon name={icons.network}/>"Patent Families With Gaps"</a>
      <nav>
        <a
          href={router.with_current_query("/")}
          aria-current={if @section is "" | "families" { "page" }}
        >
          <Icon name={icons.search}/>"Finder"
        </a>
        <a
          href={router.with_current_query("/list")}
          aria-current={if @section == "list" { "page" }}
        >
          <Icon name={icons.clipboard_list}/>"Client list"
          if @listed > 0 { <span class="badge primary">"{@listed}"</span> }
        </a>
        <a
          href={router.with_current_query("/records")}
          aria-current={if @section == "records" { "page" }}
        >
          <Icon name={icons.archive}/>"Records"
        </a>
      </nav>
      <small class="muted wide-only">
        "{portfolio.source}, as of {locale.date(portfolio.today)}"
      </small>
    </header>
    if portfolio.has_lost_docket {
      <p class="alert warning" role="alert">
        "Your saved docket can't be read, so these are the made-up filings. Open yours again under Records."
      </p>
    }
    children()
    <toasts.ToastList/>
    <tooltips.Tooltips/>
  </div>
}

pub view DeadEnd(why: Str) {
  <div class="empty">
    <h1>{why}</h1>
    <a class="button" href="/">"Start a new search"</a>
  </div>
}
