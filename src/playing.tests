// Helpers that play a whole trial, whose agents report each minute just after it ends. By default
// it has the groups arm and x86, of ten pairs each, and observes ten minutes. Minutes are counted
// from the observation's start, so its checks are then due at 5 to 12, and its verdicts at 15.
import json { Json }
import time
import server/scenarios { Reply, wait }
import ./history { PerMinute }
import ./machine { Label }
import ./scenes {
  FakeMachine, Settings, engineer, enroll, get_trial, now, post_trial, summary, this_minute,
}

// A machine, and what it does in one minute.
pub data Player {
  fake: FakeMachine,
  pair: Int,
  is_canary: Bool = false,
  requests: PerMinute = 1000,
  errors: PerMinute = 10,
  is_reporting: Bool = true,
}

pub fn Player.serve(edit self, requests: PerMinute, errors: PerMinute) {
  @requests = requests
  @errors = errors
}

pub fn Player.is_among_first(self, canaries: Int) -> Bool { @is_canary and @pair < canaries }

pub data Scene { id: Text, from: Moment, players: List<Player>, varied: List<Text> = ["arm"] }

// Each pair has a workload of its own, so that it's known who is paired with whom.
fn add_players(hardware: Label, pairs: Size) -> List<Player> {
  List.filled_by(2 * pairs, n => {
    name = "{hardware}-{n}"
    Player {
      fake: FakeMachine { name, agent: enroll(name), hardware, workload: "w{n / 2}" },
      pair: n / 2,
    }
  })
}

pub const ten_minutes = Settings { observe_minutes: 10 }
pub const unwatched = Settings { ..ten_minutes, watch: false }

// The trial asks for as many pairs as arm has. `usual_requests` and `usual_errors` are those of the
// two machines of each pair on arm, in the baseline and in any minute that a test doesn't vary.
pub fn begin(
  settings: Settings = ten_minutes,
  arm_pairs: Size = 10,
  x86_pairs: Size = 10,
  usual_requests: [PerMinute; 2] = [1000, 1000],
  usual_errors: [PerMinute; 2] = [10, 10],
) -> Scene {
  var players = add_players("arm", arm_pairs)
  for n, edit it in players { it.serve(usual_requests[n % 2], usual_errors[n % 2]) }
  players += add_players("x86", x86_pairs)
  for it in players { _ = it.fake.report(5, it.errors, it.requests) }

  started = post_trial(Settings { ..settings, pairs_per_hardware: arm_pairs })
  for edit it in players { it.is_canary = it.fake.instruction() == "upgrade v2" }
  from = time.parse(started.text_at("observation.from")) else panic("it's a time")
  Scene { id: started.text_at("id"), from, players }
}

pub fn Scene.wait_until(self, minute: Int, past: Duration) {
  wait(@from + 1m * minute + past - now())
}

// Plays on until ten seconds into `last`. Each agent obeys its instruction. `vary` changes what a
// machine of a varied group does in an observed or later minute.
pub fn Scene.play(edit self, last: Int, vary: fn(edit Player, Int)) {
  for minute in (this_minute() - @from).seconds() / 60..last {
    @wait_until(minute + 1, 1s)
    for edit player in @players {
      var varied = copy player
      if minute >= 0 and @varied.has(player.fake.hardware) { vary(edit varied, minute) }
      if not varied.is_reporting { continue }

      reply = varied.fake.report(1, varied.errors, varied.requests)
      if reply.json_at("instruction") != "null" {
        player.fake.build = reply.text_at("instruction.build")
      }
    }
  }

  @wait_until(last, 10s)
}

pub fn Scene.play_on(edit self, last: Int) {
  @play(last, (_, _) => {})
}

// Retires the machines of arm that are picked, which then stop reporting. Returns them.
pub fn Scene.retire(edit self, is_picked: fn(Player) -> Bool) -> List<FakeMachine> {
  picked = @players.filter(it => it.fake.hardware == "arm" and is_picked(it))
  for it in picked {
    expect engineer().delete("/machines/{it.fake.name}").status() == 204
  }

  @players.retain(player => picked.all(it => it.fake.name != player.fake.name))
  picked.map(it => copy it.fake)
}

pub const arm = 0
pub const x86 = 1

data ShownCheck is Json { at: Moment, canaries_down: Int, controls_down: Int, p_value: F64 }

// Returns a form such as "at 5: 3 and 0, p 0.125", or "none".
pub fn Scene.last_check(self, group: Int) -> Text {
  shown =
    json.decode<ShownCheck?>(get_trial(@id).json_at("groups.{group}.check")) else return "none"
  expect shown.at.round_down(1m) == shown.at
  minute = (shown.at - @from).seconds() / 60
  "at {minute}: {shown.canaries_down} and {shown.controls_down}, p {shown.p_value}"
}

// Returns "calm", "suspect" or "halted".
pub fn Scene.alarm(self, group: Int) -> Text {
  trial = get_trial(@id)
  is_suspect = trial.json_at("groups.{group}.is_suspect") == "true"
  if trial.json_at("groups.{group}.is_halted") == "false" {
    return if is_suspect { "suspect" } else { "calm" }
  }

  expect is_suspect and trial.text_at("groups.{group}.verdict") == "revert"
  expect ["tally", "p_value"].all(it => trial.json_at("groups.{group}.{it}") == "null")
  "halted"
}

// Returns the instructions of one group's canaries, or its controls, each just once.
fn Scene.told(self, hardware: Str, are_canaries: Bool) -> List<Text> {
  asked = @players.filter(it => it.fake.hardware == hardware and it.is_canary == are_canaries)
  Set.of(asked.map(it => it.fake.instruction())).keys()
}

pub fn Scene.canaries_told(self, hardware: Str) -> List<Text> { @told(hardware, true) }

pub fn Scene.controls_told(self, hardware: Str) -> List<Text> { @told(hardware, false) }

pub fn Scene.status(self) -> Text { get_trial(@id).text_at("status") }

pub fn Scene.cancel(self) -> Reply { engineer().post("/trials/{@id}/cancel", "") }

pub fn Scene.pairs(self) -> Reply { engineer().get("/trials/{@id}/pairs") }

pub data ShownPair is Json {
  hardware: Text,
  workload: Text,
  down: Text?,
  is_canary_failing: Bool,
  is_canary_retired: Bool,
  is_control_retired: Bool,
}

// Returns the pairs that are picked, each in a form such as "arm w0".
pub fn Scene.pairs_where(self, is_picked: fn(ShownPair) -> Bool) -> List<Text> {
  shown = json.decode<List<ShownPair>>(@pairs().json_at("pairs"))
  shown.filter(is_picked).map(it => "{it.hardware} {it.workload}").sorted()
}

pub fn Scene.pairs_down(self, role: Str) -> List<Text> { @pairs_where(it => it.down == role) }

pub fn Scene.summary(self, group: Int) -> Text { summary(get_trial(@id), group) }
