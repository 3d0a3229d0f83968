// A table of families, with a column for each country and a mark for each filing.
import fields
import locale
import markup
import router
import time { Date }
import extra/data_table { Column }
import ../client_list
import ../portfolio
import ../rules/countries
import ../rules/deadlines { Timing, lacks_deadline }
import ../rules/family { Family }
import ../rules/gaps { gap_in }
import ../rules/search { Search }
import ../rules/wording
import ./double_click { is_second_click }
import ./marks { DueDate, Flag, GapMark, Mark }

// What the table sorts by. `position` is the family's place in the list that it was given.
pub data FamilyRow { position: Int, id: Text, title: Text, due: Date? }
pub FamilyRow is fields.Fields

pub view Coverage(families: List<Family>, search: Search, label: Str) {
  live rows =
    List.filled_by(families.size, at => row_for(at, families[at], search, portfolio.today))
  live columns = columns_for(search.countries_with(portfolio.country_codes))
  live table = data_table.table(@rows, row => row.id, @columns, default_sort: "due")

  <data_table.Table table={@table} label={label} cards={false} class="coverage sheet pin-first">
    view cell(row, field) {
      shown = families.get(row.position) else return
      match field {
        "title" => <Invention family={shown} search={search}/>
        "due" => <NextDeadline family={shown} timing={search.timing}/>
        else => <Place family={shown} country={field} search={search}/>
      }
    }
  </data_table.Table>
  if @table.page_count > 1 or families.size > data_table.Query {}.page_size {
    <data_table.Footer table={@table} label="Pages of {label}"/>
  }
}

fn row_for(position: Int, family: Family, search: Search, today: Date) -> FamilyRow {
  due = search.timing.first_due(family.filings, today)?.date
  FamilyRow { position, id: family.id(), title: family.title(), due }
}

fn columns_for(codes: [Text]) -> List<Column> {
  var columns: List<Column> = [data_table.column("title", "Invention", cell_class: "wrap")]
  for code in codes { columns.push(data_table.column(code, code, has_data: false)) }
  columns.push(data_table.column("due", "Deadline"))
  columns
}

view Invention(family: Family, search: Search) {
  <div class="name">
    // A second click would tick the family again, and so forget its removals.
    <input
      type="checkbox"
      aria-label="List {family.title()}"
      data-tip="Put it on the client list"
      checked={client_list.has(family, search)}
      on.click={if is_second_click(event.click_count) { event.prevent_default() }}
      on.change={client_list.set_ticked([family], search, checked)}
    />
    <a class="title" href={router.with_current_query("/families/{family.id()}")}>
      {family.title()}
    </a>
    <small>{wording.byline(family)}</small>
    for i, condition in search.unmet(family) key i {
      <small class="unmet">"Fails “{wording.condition_phrase(condition)}”"</small>
    }
    if wording.doubt(search, family, portfolio.today) is some(why) {
      <small class="doubt">{why}</small>
    }
  </div>
}

view Place(family: Family, country: Str, search: Search) {
  live here = family.filings.filter(filing => filing.country() == country)
  live lit: List<Text> = if @here.is_empty() {
    []
  } else {
    search.highlighted_among(@here, family, portfolio.today)
  }

  live spent: List<Text> = if @here.is_empty() {
    []
  } else {
    search.ignored(family).map(filing => filing.number.id)
  }

  <div class="place" data-country={markup.attribute_text(country)}>
    for filing in @here key filing.number.id {
      is_spent = @spent.has(filing.number.id)
      words = "{filing.number.written}, {if is_spent { "spent" } else { filing.status.name }}"
      is_lit = @lit.has(filing.number.id)
      <Mark
        status={filing.status}
        is_lit={is_lit}
        is_faded={is_spent}
        role="img"
        aria-label={words}
        data-tip={words}
      />
    }
    if search.finds_gap(family, country) {
      gap = gap_in(family, country, portfolio.today)
      lack = if gap.spent.is_empty() { "Nothing filed" } else { "Only spent applications" }
      words = "{lack} in {countries.name(country)}: {gap.outlook.label}"
      <GapMark outlook={gap.outlook} role="img" aria-label={words} data-tip={words}/>
      if gap.closing is some(closing) { <small class="until">"{locale.date(closing.date)}"</small> }
    }
  </div>
}

view NextDeadline(family: Family, timing: Timing) {
  live first = timing.first_due(family.filings, portfolio.today)
  live missing = family.filings.count(lacks_deadline)

  <div class="next">
    if @first is some(due) {
      <DueDate date={due.date}/>
      <small>"{due.number.country} · {due.action}"</small>
      // A search for what's coming mustn't hide what's already late.
      if due.date >= portfolio.today and Timing.overdue.is_met(family.filings, portfolio.today) {
        <span class="badge danger">"Another is overdue"</span>
      }
    } else if @missing == 0 {
      <small>"No live filings"</small>
    }
    if @missing > 0 {
      <Flag>"Missing for {@missing.with_noun("filing", "filings")}"</Flag>
    }
  </div>
}
