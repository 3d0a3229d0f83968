// The small signs that stand for filings, gaps and deadlines on every screen.
import icons { Icon }
import locale
import time { Date }
import ../portfolio
import ../rules/filing { Status }
import ../rules/gaps { Outlook }
import ../rules/wording

// Each status has a shape of its own, so that none is told by its color alone.
pub view Mark(status: Status, is_lit: Bool = false, is_faded: Bool = false, ...span) {
  <span class="mark is-{status.name}" class.lit={is_lit} class.faded={is_faded} ...></span>
}

// So has each outlook.
pub view GapMark(outlook: Outlook, ...span) {<span class="gap is-{outlook.name}" ...></span>}

pub view OutlookLabel(outlook: Outlook) {
  <span class="labeled"><GapMark outlook={outlook} aria-hidden="true"/>{outlook.label}</span>
}

pub view StatusLabel(status: Status) {
  <span class="labeled"><Mark status={status}/>{status.label}</span>
}

pub view Legend(has_spent: Bool) {
  <div class="legend">
    for status in Status.all { <StatusLabel status={status}/> }
    <span class="labeled"><span class="swatch"></span>"Meets the search"</span>
    if has_spent {
      <span class="labeled spent">
        <Mark status={Status.expired} is_faded={true}/>
        "Faded: spent, so ignored. It's an expired provisional or PCT application that another filing links to."
      </span>
    }
    <span class="outlooks">
      <span>"The gaps you asked for:"</span>
      for outlook in Outlook.all { <OutlookLabel outlook={outlook}/> }
    </span>
  </div>
}

pub view DueDate(date: Date) {
  <span class="due" class.late={date < portfolio.today}>
    "{locale.date(date)} " <small>"({wording.time_left(date, portfolio.today)})"</small>
  </span>
}

pub view Flag(children: view()) {
  <span class="badge warning"><Icon name={icons.flag}/>children()</span>
}
