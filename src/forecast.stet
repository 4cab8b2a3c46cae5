// A schedule, with the verdict on each of its presentations. The verdicts are worked out once,
// here, so the summary, every chart and the exit code all go by the same ones.
import ./presentations { Verdict }
import ./project { Presentation }
import ./schedule { Schedule }

pub data Outlook { event: Presentation, verdict: Verdict }

pub type Forecast { pub readonly plan: Schedule, pub readonly outlooks: List<Outlook> }
  claim @outlooks.size == @plan.project.presentations.size
  claim every at, event in @plan.project.presentations {
    identical(@outlooks[at].event, event)
      and presentations.verdict(@plan, event) returns found
      and identical(@outlooks[at].verdict, found)
  }

  claim (any outlook in @outlooks { outlook.verdict is :unreachable(_) })
    == not schedule.makes_every_presentation(@plan)

pub fn Forecast.new(take plan: Schedule) -> Forecast {
  claim if succeeds { identical(result.plan, old plan) }

  events = plan.project.presentations
  outlooks = events.map(event => Outlook { event, verdict: presentations.verdict(plan, event) })
  Forecast { plan, outlooks }
}

pub fn Forecast.is_any_unreachable(self) -> Bool {
  claim result == not schedule.makes_every_presentation(@plan)

  @outlooks.any(outlook => outlook.verdict is :unreachable(_))
}
