// One family, opened from a search.
import icons { Icon }
import router
import ../client_list
import ../portfolio
import ../rules/address { opening_conditions, read_link, write_switch }
import ../rules/deadlines { Timing }
import ../rules/family { Family }
import ../rules/findings { findings_for }
import ../rules/gaps { GapChoice }
import ../rules/numbers { full_id }
import ../rules/search { Search }
import ../rules/wording
import ./double_click { is_second_click }
import ./family_tree { FamilyTree }
import ./filing_table { FilingTable }
import ./findings_list { Findings, Outlooks }
import ./frame { DeadEnd, Frame }

// Any member's id opens the family, so a link still works once an earlier filing is recorded.
view FamilyScreen(
  id: Text,
  ask: Text = opening_conditions,
  due: Text = Timing.whenever.name,
  gaps: Text = GapChoice.whichever.name,
  spent: Text = write_switch(false),
) at "/families/{id}" in Frame {
  live found = portfolio.families.first_where(it => it.has(full_id(id)))

  <title>{@found?.title() else "No such family"}</title>
  <main class="screen">
    match (@found, read_link(ask, due, gaps, spent, "")) {
      (some(opened), some(asked)) => <Details family={opened} search={asked}/>
      (none, _) => <DeadEnd why="That filing isn't in these records."/>
      (_, none) => <DeadEnd why="The search in this link can't be read."/>
    }
  </main>
}

view Details(family: Family, search: Search) {
  live is_listed = client_list.has(family, search)
  live lit = search.highlighted_ids(family, portfolio.today)

  <div class="sections">
    <header>
      <a class="back" href={router.with_current_query("/")}>
        <Icon name={icons.arrow_left}/>"Back to the search"
      </a>
      <div class="row">
        <hgroup>
          <h1>{family.title()}</h1>
          <p>{wording.byline(family)}</p>
        </hgroup>
        // A second click would tick the family again, and so forget its removals.
        <button
          class="end screen-only"
          class.primary={not @is_listed}
          on.click={
            if not is_second_click(event.click_count) {
              client_list.set_ticked([family], search, not @is_listed)
            }
          }
        >
          if @is_listed {
            <Icon name={icons.check}/> "On the client list"
          } else {
            "Add to the client list"
          }
        </button>
      </div>
    </header>
    <Findings found={findings_for(family, search, portfolio.today)}/>
    <Outlooks found={search.gaps_of(family, portfolio.today)}/>
    <section class="stack">
      <FamilyTree family={family} lit={@lit} timing={search.timing} key={family.id()}/>
      <p class="muted">
        <span class="lines">
          "Each line leads from an earlier application, on the left, to a filing that links to it. "
        </span>
        "Those in yellow meet a part of the search."
      </p>
    </section>
    <section class="stack">
      <h2>"Filings"</h2>
      <FilingTable filings={family.filings} lit={@lit}/>
    </section>
  </div>
}
