// Where the clerk ticks countries and statuses. It keeps nothing, and reports each new search.
import icons { Icon }
import unicode
import ../portfolio
import ../rules/condition { Condition, Quantifier }
import ../rules/countries
import ../rules/deadlines { Timing }
import ../rules/filing { Country, Status }
import ../rules/gaps { GapChoice }
import ../rules/search { Search }
import ../rules/wording

pub view SearchForm(search: Search, on.revise: Search) {
  fn add_condition() {
    on.revise(Search { ..search, conditions: search.conditions + [Condition {}] })
  }

  fn replace_condition(at: Int, revised: Condition?) {
    var conditions = search.conditions
    if revised is some(kept) { conditions[at] = kept } else { _ = conditions.remove(at) }
    on.revise(Search { ..search, conditions })
  }

  <aside class="stack" aria-label="Search" tabindex="-1">
    <div class="pair">
      <ClientField
        client={search.client}
        on.choose={on.revise(Search { ..search, client: value })}
      />
      <label>
        "Deadlines"
        <select value={search.timing} on.change={on.revise(Search { ..search, timing: value })}>
          for timing in Timing.all { <option value={timing.name}>{timing.label}</option> }
        </select>
      </label>
      <GapsField search={search} on.choose={on.revise(Search { ..search, gaps: value })}/>
    </div>
    <label>
      <input
        type="checkbox"
        role="switch"
        checked={search.ignores_spent}
        on.change={on.revise(Search { ..search, ignores_spent: checked })}
      />
      "Ignore spent applications"
    </label>
    for at, ticked in search.conditions key at {
      <ConditionCard
        number={at + 1}
        condition={ticked}
        search={search}
        on.revise={replace_condition(at, value)}
        on.remove={replace_condition(at, none)}
      />
    }
    <div class="row">
      <button disabled={search.conditions.any(it => it.is_blank())} on.click={add_condition()}>
        <Icon name={icons.plus}/>"Add a condition"
      </button>
      <button class="ghost end" disabled={search == Search {}} on.click={on.revise(Search {})}>
        "Clear all"
      </button>
    </div>
  </aside>
}

view ClientField(client: Text, on.choose: Text) {
  <label>
    "Client"
    <select value={client} on.change={on.choose(value)}>
      <option value="">"All clients"</option>
      for name in portfolio.clients { <option value={name}>{name}</option> }
      // A link may name a client from other records.
      if client != "" and not portfolio.clients.has(client) {
        <option value={client}>{client}</option>
      }
    </select>
  </label>
}

view GapsField(search: Search, on.choose: GapChoice) {
  live is_ignored = not search.can_find_gaps()

  <div class="gaps-field" class.is-ignored={@is_ignored}>
    <label>
      "Gaps"
      <select
        value={search.gaps}
        aria-describedby={if @is_ignored { "gaps-ignored" }}
        on.change={on.choose(value)}
      >
        for choice in GapChoice.all { <option value={choice.name}>{choice.label}</option> }
      </select>
    </label>
    if @is_ignored {
      <small id="gaps-ignored" class="muted">"Ignored until a None names a country."</small>
    }
  </div>
}

view ConditionCard(
  number: Int,
  condition: Condition,
  search: Search,
  on.revise: Condition,
  on.remove,
) {
  live count = portfolio.families.count(
    it => search.is_for_client(it) and condition.is_met(search.counted(it))
  )

  <div
    id="condition-{number}"
    class="condition sheet {condition.quantifier.name}"
    role="group"
    aria-label="Condition {number}"
  >
    <div class="row">
      <div class="segmented" role="group" aria-label="How many filings">
        for quantifier in Quantifier.all {
          <button
            class="small"
            aria-pressed={quantifier == condition.quantifier}
            on.click={on.revise(Condition { ..condition, quantifier })}
          >
            {quantifier.label}
          </button>
        }
      </div>
      <span class="muted">"of its filings"</span>
      // The key stops a double click from removing the next condition (double_click.stet).
      <button
        key={search.conditions.size}
        class="ghost icon small end"
        aria-label="Remove condition {number}"
        on.click={on.remove()}
      >
        <Icon name={icons.x}/>
      </button>
    </div>
    <Checkboxes lead="in" label="Countries">
      for code in search.countries_with(portfolio.country_codes) {
        <Checkbox
          class="code"
          label={code}
          data-tip={countries.name(code)}
          is_ticked={condition.countries.has(code)}
          on.tick={on.revise(condition.with_country(code, value))}
        />
      }
      <CountryField on.add={on.revise(condition.with_country(value, true))}/>
    </Checkboxes>
    <Checkboxes lead="are" label="Statuses">
      for status in Status.all {
        <Checkbox
          label={status.label}
          is_ticked={condition.statuses.has(status)}
          on.tick={on.revise(condition.with_status(status, value))}
        />
      }
    </Checkboxes>
    <p class="reading">
      <span>{wording.condition_phrase(condition)}</span>
      if not condition.is_blank() { <small>{@count.with_noun("family", "families")}</small> }
    </p>
  </div>
}

// Takes a country that has no tick, because nothing was filed there.
view CountryField(on.add: Country) {
  var typed = ""
  var problem = ""

  fn add() {
    code = unicode.trim(@typed).upper_ascii()
    if countries.from_code(code) is some(country) {
      (@typed, @problem) = ("", "")
      on.add(country)
    } else {
      @problem = "“{code}” isn't a country's code. Type two letters, such as BR for Brazil."
    }
  }

  <form on.submit={add()}>
    <input
      aria-label="Another country's code"
      aria-invalid={@problem != ""}
      placeholder="Another code"
      autocomplete="off"
      value={edit @typed}
      on.input={@problem = ""}
    />
    <button class="small" aria-label="Add the country" disabled={@typed.is_blank()}>"Add"</button>
    if @problem != "" { <small class="danger" role="alert">{@problem}</small> }
  </form>
}

view Checkboxes(lead: Str, label: Str, children: view()) {
  <div class="ticks" role="group" aria-label={label}>
    <span class="muted">{lead}</span>
    <div>children()</div>
  </div>
}

view Checkbox(label: Str, is_ticked: Bool, on.tick: Bool, ...label) {
  <label class="tick" ...>
    <input type="checkbox" checked={is_ticked} on.change={on.tick(checked)}/>
    {label}
  </label>
}
