// The first screen: a search, and the families that answer it.
import ../client_list
import ../portfolio
import ../rules/address { opening_conditions, read_link, write_switch }
import ../rules/clients { spelling_among }
import ../rules/deadlines { Timing }
import ../rules/family { Family }
import ../rules/gaps { GapChoice, Outlook }
import ../rules/question { write_conditions }
import ../rules/search { Search }
import ../rules/wording
import ./coverage { Coverage }
import ./examples { Examples }
import ./frame { DeadEnd, Frame }
import ./marks { Legend, OutlookLabel }
import ./search_form { SearchForm }

view Finder(
  edit ask: Text = opening_conditions,
  edit due: Text = Timing.whenever.name,
  edit gaps: Text = GapChoice.whichever.name,
  edit spent: Text = write_switch(false),
  edit client: Text = "",
) at "/" in Frame {
  // On a narrow screen, the form is folded away until it's wanted.
  var is_editing = false
  live known_client = spelling_among(portfolio.clients, @client)

  fn revise(revised: Search) {
    (@ask, @due, @gaps, @spent, @client) = (
      write_conditions(revised.conditions),
      revised.timing.name,
      revised.gaps.name,
      write_switch(revised.ignores_spent),
      revised.client,
    )
  }

  <title>"Patent Families With Gaps"</title>
  <main class="screen">
    if read_link(@ask, @due, @gaps, @spent, @known_client) is some(asked) {
      <div class="finder" class.is-editing={@is_editing}>
        <Examples search={asked} on.revise={revise(value)}/>
        <button class="toggle" aria-expanded={@is_editing} on.click={@is_editing = not @is_editing}>
          if @is_editing { "Hide the search" } else { "Change the search" }
        </button>
        <SearchForm search={asked} on.revise={revise(value)}/>
        <Results search={asked}/>
      </div>
    } else {
      <DeadEnd why="The search in this link can't be read."/>
    }
  </main>
}

view Results(search: Search) {
  live answer = search.answer(portfolio.families, portfolio.today)
  live searched = portfolio.families.count(family => search.is_for_client(family))
  live filing_count = @answer.matches.sum(family => family.filings.size)

  <div class="sections">
    <section id="matches" class="stack">
      <header>
        <h1>
          for i, phrase in wording.search_phrases(search) key i { <span>{phrase}</span> " " }
        </h1>
        <p id="count" role="status">
          <strong>"{@answer.matches.size} of {@searched.with_noun("family", "families")}"</strong>
          ", with {@filing_count.with_noun("filing", "filings")}"
        </p>
        if not @answer.matches.is_empty() { <AddAll families={@answer.matches} search={search}/> }
      </header>
      <GapCounts families={@answer.matches} search={search}/>
      if @answer.matches.is_empty() {
        <p class="empty sheet">"No family meets all of that. Try taking a condition away."</p>
      } else {
        <Coverage families={@answer.matches} search={search} label="Matching families"/>
      }
      <Legend has_spent={search.ignores_spent}/>
    </section>
    if not @answer.unsure.is_empty() {
      <section id="unsure" class="stack">
        <hgroup>
          <h2>"Can't be ruled out ({@answer.unsure.size})"</h2>
          <p>
            "No recorded date fits, but a deadline is missing from the records, or a gap needs a check. Check these before you answer."
          </p>
        </hgroup>
        <Coverage
          families={@answer.unsure}
          search={search}
          label="Families that can't be ruled out"
        />
      </section>
    }
    if not @answer.near_misses.is_empty() {
      <section id="near-misses" class="stack">
        <hgroup>
          <h2>"One condition away ({@answer.near_misses.size})"</h2>
          <p>"These aren't matches. Each meets every condition but one."</p>
        </hgroup>
        <Coverage families={@answer.near_misses} search={search} label="Near misses"/>
      </section>
    }
  </div>
}

view GapCounts(families: List<Family>, search: Search) {
  live outlooks =
    families.flat_map(family => search.gaps_of(family, portfolio.today).map(gap => gap.outlook))

  if @outlooks.is_empty() { return }
  <ul id="outlooks" aria-label="Gaps by outlook">
    for outlook in Outlook.all {
      count = @outlooks.count(it => it == outlook)
      <li><OutlookLabel outlook={outlook}/>" "<strong>{count.with_commas()}</strong></li>
    }
  </ul>
}

view AddAll(families: List<Family>, search: Search) {
  live is_done = families.all(family => client_list.has(family, search))

  <button
    class="primary screen-only"
    disabled={@is_done}
    on.click={client_list.set_ticked(families, search, true)}
  >
    if @is_done { "All are on the client list" } else { "Add all to the client list" }
  </button>
}
