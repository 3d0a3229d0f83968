// How a family answers each part of the search, and what may be done about each of its gaps.
import icons { Icon }
import locale
import ../rules/findings { Finding }
import ../rules/gaps { Gap }
import ../rules/wording
import ./marks { DueDate, GapMark }

pub view Findings(found: [Finding]) {
  if found.is_empty() { return }
  <ul class="findings">
    for i, finding in found key i {
      <li class.unmet={not finding.is_met}>
        <Icon name={if finding.is_met { icons.circle_check } else { icons.circle_x }}/>
        <div>
          <strong>
            if not finding.is_met { "Not met: " } {finding.asked}
          </strong>
          for j, line in finding.evidence key j { <p>{line}</p> }
          for j, line in finding.cautions key j { <p class="caution">{line}</p> }
        </div>
      </li>
    }
  </ul>
}

pub view Outlooks(found: [Gap]) {
  if found.is_empty() { return }
  <ul class="gaps" aria-label="Gaps">
    for gap in found key gap.country {
      <li>
        <GapMark outlook={gap.outlook} aria-hidden="true"/>
        <div>
          <strong>
            {wording.gap_heading(gap)}
            if gap.closing is some(closing) { " until {locale.date(closing.date)}" }
          </strong>
          for i, reason in wording.reasons(gap) key i {
            <p>
              {reason.words}
              if reason.date is some(date) { " " <DueDate date={date}/> }
            </p>
          }
        </div>
      </li>
    }
  </ul>
}
