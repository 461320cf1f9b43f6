// The longer reports, a tab for each.
import widgets/tabs
import ../rules/costs { Usage }
import ../rules/profile { Profile }
import ../session
import ./habits { Habits }
import ./pair_table { PairTable }
import ./progress { Progress }

table Report | title: Str {
  habits     | "Patterns"
  pairs      | "Every pair"
  progress   | "Progress"
}

pub view Reports(typist: Profile, usage: Usage?) {
  var shown = Report.habits

  <section aria-label="Reports">
    <tabs.Tabs
      id="reports"
      aria-label="Reports"
      items={Report.all}
      selected={@shown}
      on.select={@shown = value}
    >
      view label(report) { {report.title} }
    </tabs.Tabs>
    <tabs.Panel id="reports">
      if session.is_newcomer {
        <p class="example badge warning">"These are an invented typist's results"</p>
      }
      match @shown {
        :habits => <Habits typist={typist}/>
        :pairs => <PairTable standings={typist.standings()} usage={usage}/>
        :progress => <Progress scores={typist.scores}/>
      }
    </tabs.Panel>
  </section>
}
