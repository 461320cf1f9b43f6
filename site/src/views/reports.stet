// The longer reports, a tab for each.
import widgets/tabs
import ../rules/costs { Usage }
import ../rules/profile { Profile }
import ../session
import ./pair_table { PairTable }
import ./patterns { Patterns }
import ./progress { Progress }

table Report | title: Str {
  patterns   | "Patterns"
  pairs      | "Every pair"
  progress   | "Progress"
}

pub view Reports(typist: Profile, usage: Usage?) {
  var shown = Report.patterns

  <section aria-label="Reports">
    <tabs.Tabs
      id="reports"
      aria-label="Reports"
      items={Report.all}
      selected={@shown}
      on.select={@shown = value}
    >
      view label(report) { {report.title} }
    </tabs.Tabs>
    <tabs.Panel id="reports">
      if session.is_newcomer {
        <p class="example badge warning">"These are an invented typist's results"</p>
      }
      match @shown {
        :patterns => <Patterns typist={typist}/>
        :pairs => <PairTable standings={typist.standings()} usage={usage}/>
        :progress => <Progress scores={typist.scores}/>
      }
    </tabs.Panel>
  </section>
}
