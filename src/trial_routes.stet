// The routes with which engineers run trials.
import error
import json { Json }
import random
import server/http { Created, Reply, Request, Response }
import server/verbs { Verbs }
import ./access { Engineer }
import ./ending
import ./evidence { Evidence }
import ./machine { Label }
import ./paging { Paging }
import ./plan { BaselineMinutes, GroupSize, HaltPercent, ObserveMinutes, Plan, UpgradeMinutes }
import ./role { Role }
import ./starting { HardwareList }
import ./state { State, database }
import ./trial { Status, Trial, Window }
import ./verdict { Outcome, Tally, Verdict }

pub fn add_routes(edit router: http.Router<Text>) {
  // Each of these may go through the whole fleet in one change.
  router.with(http.Options { cpu: 10s }, group => {
    group.write("POST /trials", start)
    group.write("POST /trials/:id/cancel", cancel)
  })

  router.read("GET /trials", list)
  router.read("GET /trials/:id", show)
  router.read("GET /trials/:id/pairs", list_pairs)
}

data NewTrial {
  old_build: Label,
  new_build: Label,
  hardware: HardwareList? = none,  // If it's left out, all hardware that runs the old build.
  pairs_per_hardware: GroupSize = 20,
  min_pairs: GroupSize = 10,
  baseline_minutes: BaselineMinutes = 30,
  upgrade_minutes: UpgradeMinutes = 10,
  observe_minutes: ObserveMinutes = 30,
  watch: Bool = true,
  halt_percent: HaltPercent = 20,
}

// A script may well send null for an empty list, so that mustn't mean all hardware either.
NewTrial is Json { null_is_none = false }

fn start(engineer: Engineer, request: Request, new: NewTrial) -> Response {
  error.check(new.new_build != new.old_build, "new_build must differ from old_build")
  error.check(new.min_pairs <= new.pairs_per_hardware, "min_pairs can't exceed pairs_per_hardware")
  plan = Plan {
    old_build: new.old_build,
    new_build: new.new_build,
    min_pairs: new.min_pairs,
    baseline_minutes: new.baseline_minutes,
    upgrade_minutes: new.upgrade_minutes,
    observe_minutes: new.observe_minutes,
    watch: new.watch,
    halt_percent: new.halt_percent,
  }

  database.write(request, engineer, (state, tx) => {
    id = tx.new_id()
    groups = starting.groups(state, plan, new.hardware)
    trial = Trial { plan, started_by: tx.user_id, started_at: tx.now, groups }
    var rng = random.new(Random.below(Int.max_value()))
    starting.start(edit state, id, trial, new.pairs_per_hardware, edit rng)
    Created(view(state, id, trial)).respond()
  })
}

data CheckView is Json { at: Moment, canaries_down: Int, controls_down: Int, p_value: F64 }

data GroupView {
  hardware: Text,
  pairs: Int,
  verdict: Verdict?,
  tally: Tally?,
  p_value: F64?,
  is_suspect: Bool,
  is_halted: Bool,
  check: CheckView?,
}

GroupView is Json { writes_null = true }

data TrialView is Json {
  id: Text,
  status: Status,
  plan: Plan,
  started_by: Text,
  started_at: Moment,
  baseline: Window,
  observation: Window,
  verdict_due: Moment,
  groups: List<GroupView>,
}

fn view(state: State, id: Str, trial: Trial) -> TrialView {
  TrialView {
    id,
    status: trial.status,
    plan: trial.plan,
    started_by: trial.started_by,
    started_at: trial.started_at,
    baseline: trial.baseline(),
    observation: trial.observation(),
    verdict_due: trial.verdict_due(),
    groups: trial.groups.map(group => GroupView {
      hardware: group.hardware,
      pairs: state.pairs.count_under((id, group.hardware)),
      verdict: group.verdict(),
      tally: group.judgement?.tally,
      p_value: group.judgement.map(it => it.tally.p_value().to_float()),
      is_suspect: group.is_suspect(),
      is_halted: group.is_halted(),
      check: group.check.map(it => CheckView {
        at: it.at,
        canaries_down: it.canaries_down,
        controls_down: it.controls_down,
        p_value: it.p_value().to_float(),
      }),
    }),
  }
}

fn show(_: Engineer, request: Request, id: Str) -> TrialView {
  database.read(request, state => view(state, id, error.found(state.trials.get(id))))
}

data TrialPage { trials: List<TrialView>, next: Text? }
TrialPage is Json { writes_null = true }

// The newest come first.
fn list(_: Engineer, request: Request, paging: Paging) -> TrialPage {
  database.read(request, state => {
    page = state.trials.all()
      .reversed()
      .page(paging.from, paging.limit, (id, trial) => { some(view(state, id, trial)) })

    TrialPage { trials: page.items, next: page.next }
  })
}

fn cancel(engineer: Engineer, request: Request, id: Str) -> Response {
  database.write(request, engineer, (state, tx) => {
    ending.cancel(edit state, id, tx.now)
    http.json_of(200, view(state, id, error.found(state.trials.get(id))))
  })
}

data PairView {
  hardware: Text,
  workload: Text,
  canary: Text,
  control: Text,
  outcome: Outcome?,
  down: Role?,
  is_canary_failing: Bool,
  is_canary_retired: Bool,
  is_control_retired: Bool,
  evidence: Evidence,
}

PairView is Json { writes_null = true }

data PairPage { pairs: List<PairView>, next: Text? }
PairPage is Json { writes_null = true }

fn list_pairs(_: Engineer, request: Request, id: Str, paging: Paging) -> PairPage {
  database.read(request, state => {
    if not state.trials.has(id) { fail error.not_found() }
    page = state.pairs.all().under(id).page(paging.from, paging.limit, ((_, hardware, _), pair) => {
      some(PairView {
        hardware,
        workload: pair.workload,
        canary: pair.canary,
        control: pair.control,
        outcome: pair.outcome,
        down: pair.down,
        is_canary_failing: pair.evidence.is_canary_failing(),
        is_canary_retired: pair.is_canary_retired(),
        is_control_retired: pair.is_control_retired(),
        evidence: pair.evidence,
      })
    })

    PairPage { pairs: page.items, next: page.next }
  })
}
