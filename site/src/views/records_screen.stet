// Every filing in the records, and a way to open other ones.
import browser
import icons { Icon }
import uploads
import ../portfolio
import ../rules/deadlines { lacks_deadline }
import ../rules/docket
import ./filing_table { DocketTable }
import ./frame { Frame }

view RecordsScreen() at "/records" in Frame {
  var problem = ""

  action open_file(file: File) {
    queue if running

    name = Files.name(file)
    @problem = ""
    text = await Files.read_text(file) else {
      @problem = "{name} wasn't opened. Save it as CSV in UTF-8, and try again."
      return
    }

    portfolio.open(name, text) catch refusal { @problem = "{name} wasn't opened. {refusal.why}" }
  }

  fn close_docket() {
    @problem = ""
    portfolio.use_sample()
  }

  <title>"Records"</title>
  <main class="screen sections" tabindex="-1">
    <header class="row">
      <hgroup>
        <h1>"Records: {portfolio.source}"</h1>
        <p>"You can search a docket of your own. It's kept in this browser, and sent nowhere."</p>
      </hgroup>
      <div class="row end">
        if not portfolio.is_sample {
          <button on.click={close_docket()}>"Go back to the sample"</button>
        }
        <uploads.FileButton
          class="primary"
          accept=".csv,text/csv"
          multiple={false}
          on.files={for file in value { open_file(file) }}
        >
          <Icon name={icons.upload}/>"Open a CSV file"
        </uploads.FileButton>
      </div>
    </header>
    if @problem != "" { <p class="alert danger" role="alert">{@problem}</p> }
    <Tally/>
    <FormatGuide/>
    <div class="stack"><DocketTable filings={portfolio.filings} key={portfolio.source}/></div>
  </main>
}

view Tally() {
  <dl class="stats">
    <Figure label="Rows" count={portfolio.rows.size}/>
    <Figure label="Distinct filings" count={portfolio.filings.size}/>
    <Figure label="Families" count={portfolio.families.size}/>
    <Figure label="Missing a deadline" count={portfolio.filings.count(lacks_deadline)}/>
    <Figure
      label="Linked to, with no row"
      count={portfolio.families.sum(it => it.unrecorded().size)}
    />
  </dl>
}

view Figure(label: Str, count: Int) {
  <div><dt>{label}</dt><dd>{count.with_commas()}</dd></div>
}

view FormatGuide() {
  <details>
    <summary>"What the file needs"</summary>
    <div class="stack">
      <p>
        "It has a row for each filing, under the headings Number, Title, Client, Kind, Status, Filed, Earlier and Deadlines."
      </p>
      <ul>
        <li>
          <b>"Number"</b>
          " begins with its country's code or PCT. Spaces and punctuation don't matter."
        </li>
        <li><b>"Status"</b>" is granted, pending, expired, abandoned or refused."</li>
        <li><b>"Filed"</b>" is a date such as 2024-06-27."</li>
        <li>
          <b>"Earlier"</b>" has the numbers that the filing links to, with semicolons between them."
        </li>
        <li>
          <b>"Deadlines"</b>
          " has those that are still open, such as "
          <code>"Renewal fee @ 2027-03-01; File translation"</code>"."
        </li>
      </ul>
      <p>
        "If a filing has several rows, they need the same Filed date, and the newest goes last. That one gives its status and client, and the links and deadlines of all are kept."
      </p>
      <p id="route-words">
        "A gap is dated only by a deadline whose action contains “national phase” or “national stage”, on a pending PCT application, or “priority year”, on any filing. Capitals don't matter. Only these words are understood, and no date is ever worked out."
      </p>
      <p id="spent-words">
        "A search can ignore spent applications. A filing is spent when it's expired, another filing links to it, and either it's a PCT application or its Kind begins with “provisional”, in capitals or not. No other Kind is understood."
      </p>
      <div>
        <button on.click={Files.download(File([docket.sample], "sample.csv"))}>
          <Icon name={icons.download}/>"Download the sample"
        </button>
      </div>
    </div>
  </details>
}
