// Canaries that are failing, whatever their controls do.
import server/scenarios { kill, start }
import ./history { PerMinute }
import ./playing { Player, Scene, arm, begin, ten_minutes, unwatched, x86 }
import ./scenes { get_trial, with_server }

with scenarios

fn Scene.failing(self) -> List<Text> { @pairs_where(it => it.is_canary_failing) }

// The first five canaries fail every request, and their controls only report the first minute.
fn fail_unseen(edit player: Player, minute: Int) {
  if player.pair >= 5 { return }
  if player.is_canary { player.errors = 1000 } else { player.is_reporting = minute < 1 }
}

type Twist = retired | silent | unwatched | restarted

test "canaries that fail every request don't pass for want of their controls" {
  twist = each(Twist.all)
  with_server(() => {
    var scene = begin(if twist is :unwatched { unwatched } else { ten_minutes })
    scene.play(1, fail_unseen)
    if twist is not :silent { _ = scene.retire(it => it.pair < 5 and not it.is_canary) }

    scene.play(3, fail_unseen)
    if twist is :restarted {
      kill()
      start([])
    }

    scene.play(15, fail_unseen)
    expect scene.summary(arm) == "5 tied, 5 incomplete: insufficient_evidence"
    expect scene.alarm(arm) == "calm" and scene.canaries_told("arm") == ["revert v1"]
    expect scene.failing() == List.filled_by(5, n => "arm w{n}")
    expect scene.summary(x86) == "10 tied: continue"
  })
}

test "it takes a twentieth of the canaries, each 50 points above its baseline" {
  (pairs, errors, verdict): (Size, PerMinute, Str) = each(
    (10, 510, "insufficient_evidence"),
    (10, 509, "continue"),
    (20, 510, "insufficient_evidence"),
    (21, 510, "continue"),
  )

  with_server(() => {
    var scene = begin(arm_pairs: pairs)
    scene.play(15, (it, _) => if it.is_among_first(1) { it.errors = errors })
    expect scene.summary(arm) == "{pairs - 1} tied, 1 worse: {verdict}"
    expect scene.failing().size == if errors == 510 { 1 } else { 0 }
  })
}

test "controls that fail too don't excuse failing canaries" {
  (errors, verdict): (PerMinute, Str) = each((1000, "insufficient_evidence"), (300, "continue"))
  with_server(() => {
    var scene = begin()
    scene.play(15, (it, _) => it.errors = errors)
    expect scene.summary(arm) == "10 tied: {verdict}"
  })
}

test "a canary is failing by its minutes so far, or up to its halt" {
  (canaries, at_the_end) = each((1, 0), (5, 5))
  with_server(() => {
    var scene = begin()
    scene.play_on(0)
    expect scene.failing() == []

    scene.play(5, (it, _) => if it.is_among_first(canaries) { it.errors = 1000 })
    expect scene.failing().size == canaries

    // They recover, and stay on the new build even if they're halted.
    scene.play(15, (it, _) => if it.is_canary { it.fake.build = "v2" })
    expect scene.failing().size == at_the_end
  })
}

// Returns a trial whose first canary has just reported two minutes in which every request failed.
fn fail_for_two_minutes() -> Scene {
  var scene = begin(x86_pairs: 0)
  scene.play(2, (it, _) => if it.is_among_first(1) { it.errors = 1000 })
  scene
}

test "a failing canary still holds its group back once it's retired" {
  with_server(() => {
    var scene = fail_for_two_minutes()
    _ = scene.retire(it => it.is_among_first(1))
    scene.play_on(15)
    expect scene.alarm(arm) == "calm"
    expect scene.summary(arm) == "9 tied, 1 silent: insufficient_evidence"
    expect scene.failing() == ["arm w0"] and scene.canaries_told("arm") == ["revert v1"]
  })
}

test "a canary stops failing once its good minutes outweigh its bad ones" {
  with_server(() => {
    var scene = fail_for_two_minutes()
    scene.play_on(3)
    expect scene.failing() == ["arm w0"]
    scene.play_on(4)
    expect scene.failing() == []
    scene.play_on(15)
    expect scene.summary(arm) == "9 tied, 1 worse: continue"
  })
}

test "a canceled trial's pairs stay as they were, though its canaries keep the build and recover" {
  with_server(() => {
    var scene = fail_for_two_minutes()
    expect scene.cancel().status() == 200
    at_cancel = scene.pairs().body

    scene.play(6, (it, _) => if it.is_canary { it.fake.build = "v2" })
    expect scene.pairs().body == at_cancel and scene.failing() == ["arm w0"]
    expect at_cancel.count(`"outcome":null`) == 10
    expect get_trial(scene.id).json_at("groups.{arm}.verdict") == "null"
    expect scene.last_check(arm) == "none" and scene.canaries_told("arm") == ["revert v1"]
  })
}
