// The retention policy, whose periods the archivist can change.
import fields
import extra/data_table
import ../rules/footage { Subject }
import ../rules/policy { Policy, Rule, Years }
import ../state/desk
import ./fields as field_views { followed_number }
import ./table_parts { column }

data RuleRow { rule: Rule, covers: Text, event: Text, years: Years? }
RuleRow is fields.Fields

fn covers(rule: Rule) -> Str {
  if Subject.all.first_where(subject => subject.rule == rule) is some(subject) {
    return subject.examples
  }

  match rule {
    :project => "Footage that a project commissioned or used"
    :dispute => "Footage in a claim or an inquiry. It's on hold while that's pending"
    :film => "A finished film, and the footage that's in it"
    else => "Everything, while a list may be incomplete"
  }
}

live rows = Rule.all.map(rule => RuleRow {
  rule,
  covers: covers(rule),
  event: rule.event,
  years: desk.dossier.policy.years(rule),
})

pub view PolicyTable() {
  live table = data_table.table(@rows, row => row.rule.name, [
    column("rule", "Rule"), column("covers", "Covers"), column("event", "Clock starts when"),
    column("years", "Then keep for"),
  ])

  <section id="policy" class="report" aria-labelledby="policy-title">
    <header>
      <hgroup>
        <h2 id="policy-title">"The retention policy"</h2>
        <p>
          "It's a made-up sample, and isn't legal advice. Change its periods to match your own."
        </p>
      </hgroup>
      <button
        disabled={desk.dossier.policy == Policy {}}
        on.click={desk.change(it => it.policy = Policy {})}
      >
        "Restore the sample periods"
      </button>
    </header>
    <data_table.Table table={@table} label="Retention policy">
      view cell(row, field) {
        match field {
          "rule" => <b>{row.rule.title}</b>
          "covers" => <span class="words">{row.covers}</span>
          "event" => <span class="words">
            if row.years is none { "Never. It's kept until {row.event}." } else { {row.event} }
          </span>
          else => if row.years is some(years) { <YearsField rule={row.rule} years={years}/> }
        }
      }
    </data_table.Table>
  </section>
}

view YearsField(rule: Rule, years: Years) {
  live field = followed_number(years)

  <span class="years">
    <input
      id={@field.id}
      inputmode="numeric"
      aria-label="Years for {rule.title}"
      value={years}
      on.change={desk.change(it => it.policy.set_years(rule, value))}
    />
    <span>
      if years == 1 { "year" } else { "years" }
    </span>
  </span>
}
