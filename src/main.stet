// Starts the Matched Canary Judge. NOTES.md lists the rules that it has to keep.

import cores
import settings
import system
import server/config
import server/http
import server/jobs
import server/saved_state
import ./access
import ./agent_routes
import ./machine_routes
import ./outages { LastOutage, Outages }
import ./overload { RefusalCount, Refusals }
import ./state { database }
import ./trial_routes
import ./watching

fn add_routes(edit router: http.Router<Text>) {
  machine_routes.add_routes(edit router)
  agent_routes.add_routes(edit router)
  trial_routes.add_routes(edit router)
  router.health("/healthz", () => true)
  router.background(run_trials)
  router.background(overload.look_for_lost_reports)
}

fn run_trials() {
  outages.while_caught_up(() => {
    jobs.when_due(
      database,
      state => state.trials.times(it => it.next_step),
      watching.check_or_judge,
    )
  })
}

pub const http_limits = http.Config { max_body: 65_536, staff_role: access.engineer_role }

fn main() { serve(http_limits) }

pub fn serve(http_config: http.Config) {
  system.private_file_modes()  // so that this machine's other users can't read what it saves
  host = settings.host("HOST") else "127.0.0.1"
  port = settings.port("PORT") else 8080
  engineers = config.tokens_from_env("ENGINEER_TOKENS")

  // Check the settings first, since opening the data may upgrade it, and that can't be undone.
  http_config.validate(host)
  with saved_state.Store = database.open(),
      Outages = LastOutage(Clock.monotonic()),
      Refusals = RefusalCount() {
    cores.each(config.core_count(port), _ => {
      http.serve(
        host,
        port,
        http_config,
        request => access.sign_in(engineers, request),
        overload.count_and_respond,
        add_routes,
        store: database.upkeep(),
      )
    })
  }
}
