// Questions that clients often ask, each a click away.
import ../rules/address { opening_conditions }
import ../rules/deadlines { Timing }
import ../rules/question { Question }
import ../rules/search { Search }

table Example | label: Str                         | conditions: Str        | timing: Timing {
  japan       | "A gap in Japan"                   | opening_conditions     | :whenever
  asia        | "Unprotected in Asia"              | "some.granted_none.JP.CN.KR.IN.granted.pending" | :whenever
  settled     | "All granted in the US and Europe" | "all.US.EP.granted"    | :whenever
  soon        | "Due soon"                         | ""                     | :next_30
  undated     | "Missing deadlines"                | ""                     | :missing
  closed      | "Nothing left alive"               | "none.granted.pending" | :whenever
}

pub view Examples(search: Search, on.revise: Search) {
  <div class="examples" role="group" aria-label="Example searches">
    <span class="eyebrow">"Try"</span>
    for example in Example.all {
      question = Question { conditions: example.conditions, timing: example.timing }
      offered = question.search(client: search.client) else panic("the examples are tested")
      <button class="small" aria-pressed={offered == search} on.click={on.revise(offered)}>
        {example.label}
      </button>
    }
  </div>
}
