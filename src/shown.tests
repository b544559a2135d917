// Reads the plans and statuses that the server sends.
import json { Json }
import server/scenarios { Reply }
import ./definition { Name, Settings }
import ./report { Details, Report, Summary }

data ShownPlan is Json { summary: Summary, details: Details }
pub data ShownStatus is Json { summary: Summary, open_failures: List<Name>, qualified: Bool }

pub fn report_of(plan: Reply) -> Report {
  ShownPlan { summary, details } = json.decode<ShownPlan>(plan.body)
  Report { summary, details }
}

pub fn status_of(status: Reply) -> ShownStatus { json.decode<ShownStatus>(status.body) }

// The values of a pair or a configuration, such as "2.0 write".
pub fn words(settings: Settings) -> Text { settings.values().join(" ") }

// A plan's tests and hours in a line, such as "2.0 write sas 25C: 7.00".
pub fn tests_of(plan: Reply) -> Text {
  tests = report_of(plan).details.tests.map(planned => words(planned.configuration))
  "{tests.join(", ")}: {plan.json_at("summary.bench_hours")}"
}
