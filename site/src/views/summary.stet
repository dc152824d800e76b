// The totals and the checks, which stay beside the board.
import icons { Icon }
import ../rules/accessibility
import ../rules/findings { Finding }
import ../rules/lengths { whole_feet }
import ../rules/survey { Verdict }
import ../state/document
import ../state/tools

pub view Totals() {
  live count = document.survey.counted.size
  live required = accessibility.stalls_required(@count)
  live accessible = document.survey.accessible_count()
  live estimate = document.estimate

  <dl class="totals">
    <div id="stall-count"><dt>"Stalls"</dt><dd>{@count.with_commas()}</dd></div>
    <div id="accessible-count">
      <dt>"Accessible"</dt>
      <dd>
        "{@accessible} "
        <small class.danger={@accessible < @required}>"{@required} required"</small>
      </dd>
    </div>
    <div id="paint-total">
      <dt>"Paint"</dt>
      <dd>
        "{@estimate.white + @estimate.blue + @estimate.red} gal "
        <small>"{whole_feet(@estimate.line_length + @estimate.red_length)} of lines"</small>
      </dd>
    </div>
  </dl>
}

pub view Checks() {
  <section id="checks">
    <h2>"Checks"</h2>
    if document.findings.is_empty() {
      <p class="finding passed">
        <Icon name={icons.circle_check}/>
        <strong>"Ready to paint"</strong>
        <span>"There are no traps, and each accessible stall has its side space."</span>
      </p>
    }
    for finding in document.findings { <FindingCard finding={finding}/> }
  </section>
}

view FindingCard(finding: Finding) {
  <p class="finding">
    <Icon name={icons.triangle_alert}/>
    <strong>{finding.title}</strong>
    if finding.piece is some(piece) {
      <button class="small" aria-label="Select: {finding.title}" on.click={tools.inspect(piece)}>
        "Select"
      </button>
    }
    <span>{finding.advice}</span>
  </p>
}

pub view Losses() {
  live lost = document.survey.stalls.filter(it => it.verdict.is_loss())

  if @lost.is_empty() { return }
  <section id="losses">
    <h2>"Not counted, and not painted"</h2>
    <ul>
      for verdict in Verdict.all {
        count = @lost.count(it => it.verdict == verdict)
        if count > 0 {
          <li data-verdict={verdict}>"{verdict.label} " <b>"{count}"</b></li>
        }
      }
    </ul>
  </section>
}
