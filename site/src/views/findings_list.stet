// How a family answers each part of the search.
import icons { Icon }
import ../rules/findings { Finding }

pub view Findings(found: [Finding]) {
  if found.is_empty() { return }
  <ul class="findings">
    for i, finding in found key i {
      <li class.unmet={not finding.is_met}>
        <Icon name={if finding.is_met { icons.circle_check } else { icons.circle_x }}/>
        <div>
          <strong>
            if not finding.is_met { "Not met: " } {finding.asked}
          </strong>
          for j, line in finding.evidence key j { <p>{line}</p> }
          for j, line in finding.cautions key j { <p class="caution">{line}</p> }
        </div>
      </li>
    }
  </ul>
}
