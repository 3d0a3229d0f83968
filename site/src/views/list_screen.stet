// The ticked families, on a sheet for each client, so that none is sent another's inventions.
import browser
import icons { Icon }
import locale
import router
import widgets/tabs
import widgets/toasts
import ../client_list
import ../portfolio
import ../rules/clients { spelling_among }
import ../rules/entries { Entry }
import ../rules/family { Family, clients_of }
import ../rules/following { LostFamily }
import ../rules/report
import ../rules/sheets { addressees, gap_rows, sheet_for }
import ../rules/ticks { others_filings }
import ../rules/wording
import ./family_tree { FamilyTree }
import ./findings_list { Findings, Outlooks }
import ./frame { Frame }
import ./gap_table { GapTable }
import ./marks { DueDate, Flag }

view ListScreen(client: Text = "") at "/list" in Frame {
  var chosen: Text = client
  var has_trees = true
  live clients = addressees(client_list.entries)

  <title>"Client list"</title>
  <main class="screen sections" tabindex="-1">
    if not client_list.lost.is_empty() { <LostFamilies families={client_list.lost}/> }
    if @clients.get(@clients.find(spelling_among(@clients, @chosen)) else 0) is some(shown) {
      <tabs.Tabs
        id="clients"
        class="screen-only"
        aria-label="Clients"
        items={@clients}
        selected={shown}
        on.select={@chosen = value}
      >
        view label(name) { "{name} ({sheet_for(name, client_list.entries).shown.size})" }
      </tabs.Tabs>
      <tabs.Panel id="clients">
        sheet = sheet_for(shown, client_list.entries)
        // The key stops a double click from emptying the next client's sheet (double_click.stet).
        <Letter
          key={shown}
          client={shown}
          entries={sheet.shown}
          held={sheet.held.map(it => it.family)}
          has_trees={edit @has_trees}
        />
      </tabs.Panel>
    } else {
      <div class="empty sheet">
        if client_list.is_unreadable {
          <h1>"Your saved client list couldn't be read"</h1>
          <p>"Tick a family in the finder to start a new list."</p>
        } else {
          <h1>"Nothing is on the list yet"</h1>
          <p>
            "Tick families in the finder, and they're written up here, on a sheet for each client."
          </p>
        }
        <a class="button primary" href={router.with_current_query("/")}>"Find families"</a>
      </div>
    }
  </main>
}

// These may be any client's, so this is never printed.
view LostFamilies(families: List<LostFamily>) {
  <aside class="lost screen-only" aria-label="Gone from the list" tabindex="-1">
    <hgroup>
      <h2>"{families.size.with_noun("ticked family is", "ticked families are")} gone"</h2>
      <p>"A family is listed again if a later docket has it, unless you dismiss it."</p>
    </hgroup>
    for lost in families key lost.name {
      <div class="row">
        <div>
          <p>
            if lost.is_recorded {
              "{lost.name.title} now belongs only on sheets that you removed it from."
            } else {
              "{lost.name.title} is no longer in the records."
            }
          </p>
          <small class="muted">"Last listed as {lost.name.number}"</small>
        </div>
        <button
          class="ghost small end"
          aria-label="Dismiss {lost.name.title}"
          on.click={client_list.dismiss(lost.name)}
        >
          "Dismiss"
        </button>
      </div>
    }
  </aside>
}

action copy_text(text: Text) {
  skip if running

  if await Clipboard.write(text) {
    toasts.show("Copied, and ready to paste.", kind: :success)
  } else {
    toasts.show("This browser wouldn't copy it. Try Download or Print.", kind: :error)
  }
}

view Letter(client: Text, entries: List<Entry>, held: List<Family>, edit has_trees: Bool) {
  live gaps = gap_rows(entries)

  <div class="sections">
    <div class="row screen-only">
      <button
        class="primary"
        on.click={copy_text(report.as_text(client, entries, portfolio.today, portfolio.is_sample))}
      >
        <Icon name={icons.clipboard}/>"Copy as text"
      </button>
      <button
        class="ghost"
        on.click={Files.download(File([report.as_csv(entries)], "{client} {portfolio.today}.csv"))}
      >
        <Icon name={icons.download}/>"Download CSV"
      </button>
      <button class="ghost" on.click={Window.print()}><Icon name={icons.printer}/>"Print"</button>
      <label class="end">
        <input type="checkbox" role="switch" checked={edit @has_trees}/>"Show trees"
      </label>
      <button
        class="ghost"
        on.click={client_list.remove(client, entries.map(it => it.family) + held)}
      >
        "Empty this sheet"
      </button>
    </div>
    if not held.is_empty() { <HeldBack client={client} families={held}/> }
    <div class="letter sheet">
      <hgroup>
        <h1>"Patent families for {client}"</h1>
        <p>
          "{entries.size.with_noun("family", "families")}, as of {locale.date(portfolio.today)}. Deadlines are as recorded, and none is estimated."
          if portfolio.is_sample { " {wording.made_up}" }
        </p>
      </hgroup>
      if not @gaps.is_empty() {
        <section class="summary stack"><h2>"Gaps"</h2><GapTable rows={@gaps}/></section>
      }
      for index, listed in entries key listed.family.first().number.id {
        <Item
          number={index + 1}
          entry={listed}
          has_tree={@has_trees}
          on.remove={client_list.remove(client, [listed.family])}
        />
      }
    </div>
  </div>
}

// This names other clients and their filings, so it's never printed.
view HeldBack(client: Text, families: List<Family>) {
  <aside class="held screen-only" aria-label="Held back" tabindex="-1">
    <hgroup>
      <h2>"{families.size.with_noun("family", "families")} held back from this sheet"</h2>
      <p>
        "Check the links before you include one, since its other clients' filings come with it."
      </p>
    </hgroup>
    for family in families key family.first().number.id {
      others = others_filings(family, client)
      <div class="row">
        <div>
          <a href={router.with_current_query("/families/{family.id()}")}>{family.title()}</a>
          <ul>
            for other in clients_of(others) {
              numbers = others.filter(it => it.client == other).map(it => it.number.written)
              <li>"{other}: {numbers.join("; ")}"</li>
            }
          </ul>
        </div>
        <button
          class="small end"
          aria-label="Include {family.title()}"
          on.click={client_list.include(client, family)}
        >
          "Include"
        </button>
        <button
          class="ghost small"
          aria-label="Remove {family.title()}"
          on.click={client_list.remove(client, [family])}
        >
          "Remove"
        </button>
      </div>
    }
  </aside>
}

view Item(number: Int, entry: Entry, has_tree: Bool, on.remove) {
  <article class="stack">
    <header>
      <h2>"{number}. {entry.family.title()}"</h2>
      <button
        class="ghost small screen-only"
        aria-label="Remove {entry.family.title()}"
        on.click={on.remove()}
      >
        "Remove"
      </button>
    </header>
    <Findings found={entry.findings}/>
    <Outlooks found={entry.gaps}/>
    if has_tree { <FamilyTree family={entry.family} lit={entry.lit}/> }
    <ul class="dues">
      for i, due in entry.dues key i {
        <li>"{due.action} for {due.number.written}: " <DueDate date={due.date}/></li>
      }
      for it in entry.undated key it.id {
        <li><Flag>"Deadline missing for {it.written}"</Flag></li>
      }
    </ul>
  </article>
}
