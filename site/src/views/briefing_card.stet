import ../rules/problem { Problem }
import ../words/briefing { Fact }
import ./printed_tables { Tables }

pub view Briefing(posed: Problem) {
  <p>{briefing.story(posed)}</p>
  <Facts facts={briefing.facts(posed)}/>
  <Tables posed={posed}/>
}

pub view BriefingAgain(posed: Problem) {
  <details class="question">
    <summary>"The question"</summary>
    <div class="stack"><Briefing posed={posed}/></div>
  </details>
}

pub view Facts(facts: List<Fact>) {
  <dl class="facts">
    for fact in facts { <div><dt>{fact.label}</dt><dd>{fact.value}</dd></div> }
  </dl>
}

// This starts open until the learner has passed an exercise of its kind.
pub view Method(posed: Problem, is_new: Bool) {
  <details class="method" open={is_new}>
    <summary>"How it's done"</summary>
    <Steps steps={briefing.method(posed)}/>
  </details>
}

pub view Steps(steps: List<Text>) {
  <ol class="steps">
    for i, step in steps key i { <li>{step}</li> }
  </ol>
}
