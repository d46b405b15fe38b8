import icons { Icon }
import ../rules/likelihood
import ../rules/marking { Debrief }
import ../rules/problem { Answer, Problem }
import ../rules/slip { Mistake }
import ../rules/tolerance
import ../words/report

pub view DebriefCard(posed: Problem, debrief: Debrief, on.retry, on.next) {
  live has_passed = debrief.verdict is :passed

  <section class="verdict" class.passed={@has_passed} tabindex="-1" autofocus>
    <h3>{report.headline(debrief.verdict)}</h3>
    <p>
      if posed.asks_for_position() { "The skipper sets a course from your pin. " }
      {report.outcome(posed, debrief)}
    </p>
    <ul class="checks">
      for check in report.checks(debrief) {
        <li>
          <span
            role="img"
            aria-label={if check.is_right { "Right" } else { "Wrong" }}
            class.right={check.is_right}
          >
            if check.is_right { <Icon name={icons.check}/> } else { <Icon name={icons.x}/> }
          </span>
          <div><strong>{check.given}</strong>" "<small>{check.remark}</small></div>
        </li>
      }
    </ul>
  </section>
  if not tolerance.agrees(debrief.answer, debrief.right_answer) {
    <Diagnosis posed={posed} debrief={debrief}/>
  }
  if not debrief.cautions.is_empty() { <Cautions posed={posed} debrief={debrief}/> }
  <div class="onward">
    <button class.primary={not @has_passed} on.click={on.retry()}>"Back to my plot"</button>
    <button class.primary={@has_passed} on.click={on.next()}>
      "Next exercise"<Icon name={icons.arrow_right}/>
    </button>
  </div>
}

view Diagnosis(posed: Problem, debrief: Debrief) {
  live ranking = likelihood.rank(posed, debrief)

  <section class="diagnosis">
    match @ranking.likeliest.size {
      0 => <p>"No single classic slip gives your answer. Compare your plot with the working."</p>
      1 => <h3>"Most likely slip"</h3>
      else => <h3>"Equally likely slips"</h3>
    }
    for mistake in @ranking.likeliest key mistake.slip {
      <article class="mistake">
        <h4>{report.mistake_title(mistake)}</h4>
        <Explanation posed={posed} answer={debrief.answer} mistake={mistake}/>
      </article>
    }
    if not @ranking.less_likely.is_empty() { <h3>"Less likely"</h3> }
    for mistake in @ranking.less_likely key mistake.slip {
      <details class="mistake">
        <summary><h4>{report.mistake_title(mistake)}</h4></summary>
        <Explanation posed={posed} answer={debrief.answer} mistake={mistake}/>
      </details>
    }
  </section>
}

view Cautions(posed: Problem, debrief: Debrief) {
  which = if debrief.cautions.size == 1 { "this slip" } else { "these slips" }

  <section class="cautions">
    <h3>"Your answer passed, but is nearer to {which}"</h3>
    for mistake in debrief.cautions key mistake.slip {
      <article class="caution">
        <h4>{report.mistake_title(mistake)}</h4>
        <Explanation posed={posed} answer={debrief.answer} mistake={mistake}/>
      </article>
    }
  </section>
}

view Explanation(posed: Problem, answer: Answer, mistake: Mistake) {
  <p>{report.lesson(posed, mistake.slip)}</p>
  <small>{report.evidence(posed, answer, mistake)}</small>
}
